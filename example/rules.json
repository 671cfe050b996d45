{
  "case_types": [
    {"name": "appeal", "weight": 2},
    {"name": "habeas-corpus", "weight": 1},
    {"name": "corruption", "weight": 3}
  ],
  "judges": [
    {"code": "J1", "share": 50, "hears": ["appeal", "habeas-corpus"]},
    {"code": "J2", "leave": [{"from": "2026-03-02", "to": "2026-06-30"}]},
    {"code": "J3", "opening_balances": {"main": 40}},
    {"code": "J4"},
    {"code": "J5", "leave": [{"from": "2026-07-01", "to": "2026-07-30", "make_up": true}]},
    {"code": "J6"}
  ],
  "workload": {"slow_after": 5, "stop_after": 20}
}
