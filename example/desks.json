{
  "sender": "closes@firm.example",
  "stale_after_seconds": 900,
  "unassigned_tolerance_ticks": 0,
  "desks": [
    {
      "name": "equities",
      "address": "equities@firm.example",
      "tolerance_ticks": 2,
      "rule": "instrument in ('ACME', 'BOLT', 'QUIET')"
    },
    {
      "name": "oil",
      "address": "oil@firm.example",
      "tolerance_ticks": 5,
      "rule": "instrument starts_with 'OIL.' and kind != 'only_in_prints'"
    },
    {
      "name": "control",
      "address": "control@firm.example",
      "tolerance_ticks": 0,
      "rule": "kind = 'missing_close'"
    }
  ]
}
