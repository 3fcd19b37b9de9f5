# Restorable Moments Report
Checks a backup catalog against what storage really holds, and works out exactly which moments each
customer's database could be restored to. So far it reads and checks the catalog.
