// What makes an answer to `plan` right. `run_plan` is claimed in these terms, which are never run.
part of main

// The catalog that was read has this database under this name.
spec fn is_cataloged(database: Database, customer: Str, name: Str) -> Bool {
  any read_catalog(_) returned entries {
    any entry in entries {
      entry.customer == customer and entry.name == name and rows.are_read_as(entry, database)
    }
  }
}

// The answer is a plan if the moment is restorable, and a refusal if it isn't. Either goes by a
// lookup of each file that's lost. A plan also goes by one of each of its own files, and a refusal
// by what storage said of them all.
spec fn is_right_answer(answer: Answer, database: Database, moment: Moment) -> Bool {
  any download.find(_, era, _, known, at) returned chosen {
    at == moment
      and history.is_era(era, database, history.era_of(database.rewinds.all, moment))
      and answer.is_good == history.is_restorable(database, known.stored, moment)
      and storage.are_losses_looked_up(known.stored, database)
      and if chosen is some(plan) {
        download.is_plan_looked_up(plan, era, known.stored)
          and is_plan_text(answer.text, plan, era, moment)
      } else {
        storage.has_spoken_of_all(known.stored, database)
          and is_refusal_text(answer.text, era, moment)
      }
  }
}

spec fn is_plan_text(text: Str, plan: Plan, era: Era, moment: Moment) -> Bool {
  any wording.plan(_, of, reached, chosen) returned worded {
    worded == text and identical(of, era) and reached == moment and chosen == plan
  }
}

// The text has the moment's causes, and then the offers.
spec fn is_refusal_text(text: Str, era: Era, moment: Moment) -> Bool {
  any wording.refusal(_, refused, gap, _) returned causes {
    refused == moment
      and (any gaps.explain_moment(found, at) returned explained {
        identical(found.era, era) and at == moment and explained == gap
      })
      and any wording.offers(_, _, _) returned lines { text == causes + lines }
  }
}

// The offers are right by all that storage said of the database, and the causes go by the same.
spec fn is_refusal_informed(offered: Offers, database: Database, moment: Moment) -> Bool {
  any offers.find(_, _, known, _) returned _ {
    offered.are_right(moment, database, known)
      and storage.has_spoken_of_all(known.stored, database)
      and known.matches_lookups()
      and any gaps.explain_moment(found, _) returned _ { identical(found.inventory, known.stored) }
  }
}
