# goodwill

Compares a charity's appeal calendars by ten years of income and by the supporters they wear out.
examples/river-trust.json shows what a plan holds.
