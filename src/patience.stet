// Waits for a server that limits its rate, and doesn't say for how long.
part of storage

// Long enough to outlast an allowance that's counted by the minute. With one more wait and the
// time limit of a last try, it's still under two minutes.
const patience: Duration = 80s

// Carries one call. It's beneath the client's retries, so a 429 with no Retry-After uses up none of
// the tries that other failures get.
type Patient { waited: Duration = 0s }

Patient is Http {
  fn send(edit self, url: Url, via: web.Route, request: web.Request) -> Http.send {
    var pauses = backoff.Backoff(max_attempts: Int.max_value(), first_delay: 100ms, max_delay: 1s)
    started = Clock.monotonic() - @waited
    loop {
      sent = Http.send(url, via, request)
      :ok(:response(response)) = sent else return sent
      if response.status != 429 or response.header("retry-after") is not none { return sent }

      @waited = Clock.monotonic() - started
      if @waited >= patience {
        // Without this header, the client would go on to its other tries.
        headers = web.Headers.of([("x-should-retry", "false")])
        return :ok(:response(web.Response { status: 429, headers }))
      }

      if not pauses.wait() { return :canceled }
    }
  }

  forward send_listed, send_public, count_try, new_call, read, write, finish, close
  forward socket_headers, accept_socket, run_socket, receive, send_message, unsent_bytes
  forward wait_until_sent, close_socket, wait_to_retry
}
