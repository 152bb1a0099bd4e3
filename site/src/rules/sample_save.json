{
  "seed": 105,
  "moves": [
    {"order":{"place_bucket":10}}, {"order":{"place_bucket":3}}, {"order":{"place_bucket":5}},
    {"order":{"place_bucket":11}}, {"order":"hire_porter"}, "open_doors", {"order":"hire_porter"},
    "open_doors", "open_doors", "open_doors", {"order":"hire_porter"}, "open_doors",
    {"order":{"lift_bucket":10}}, {"order":{"place_bucket":8}}, {"order":"dismiss_porter"},
    {"order":"dismiss_porter"}, "open_doors", {"order":"hire_porter"}, {"order":"hire_porter"},
    {"order":"hire_porter"}, "open_doors", {"order":{"lift_bucket":5}},
    {"order":{"lift_bucket":8}}, {"order":{"place_bucket":7}}, {"order":{"place_bucket":6}},
    {"order":"dismiss_porter"}, {"order":"dismiss_porter"}, "open_doors", {"order":"hire_porter"},
    {"order":"hire_porter"}, "open_doors", {"order":{"lift_bucket":6}},
    {"order":{"place_bucket":8}}, {"order":{"replace":"west_1"}}, {"order":{"reslate":"west_1"}},
    {"order":{"replace":"west_5"}}, {"order":{"reslate":"west_5"}},
    {"order":{"replace":"east_1"}}, {"order":{"reslate":"east_1"}}, {"order":"dismiss_porter"},
    {"order":"dismiss_porter"}, {"order":"dismiss_porter"}, "open_doors",
    {"order":{"lift_bucket":3}}, {"order":{"lift_bucket":7}}, {"order":{"lift_bucket":8}},
    {"order":{"replace":"east_4"}}, "open_doors", {"order":{"reslate":"east_4"}},
    {"order":"dismiss_porter"}, "open_doors", {"order":{"lift_bucket":11}},
    {"order":{"reslate":"east_6"}}, "open_doors", {"order":{"place_bucket":12}},
    {"order":{"replace":"west_scissor"}}, "open_doors", {"order":{"replace":"east_5"}},
    "open_doors", {"order":{"place_bucket":3}}, {"order":{"reslate":"east_5"}}, "open_doors",
    {"order":{"reslate":"west_4"}}, "open_doors", {"order":{"replace":"east_scissor"}},
    "open_doors", {"order":{"place_bucket":9}}, {"order":{"replace":"east_heel"}}, "open_doors",
    {"order":{"place_bucket":8}}, "open_doors", {"order":{"reslate":"west_2"}}, "open_doors",
    {"order":{"place_bucket":2}}, "open_doors", "open_doors", {"order":{"place_bucket":6}},
    {"order":{"replace":"west_6"}}, "open_doors", "open_doors", "open_doors", "open_doors",
    "open_doors"
  ]
}
