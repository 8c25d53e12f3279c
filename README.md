# Enough Sample for Every Test

An HTTP service on Postgres that tracks a testing lab's liquid samples through portions and dilutions, and plans how to cover every test while keeping some for a retest.
