# paced

Sends an analyst's queued queries to a noisy-answer server. SPEC.md describes it.
