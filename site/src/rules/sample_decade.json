{
  "seed": 19,
  "edition": 1,
  "moves": [
    {"order":{"place_bucket":10}}, {"order":{"place_bucket":3}}, {"order":{"place_bucket":5}},
    {"order":{"place_bucket":11}}, {"order":{"reslate":"west_1"}}, {"order":"hire_porter"},
    {"order":"hire_porter"}, "open_doors", {"order":{"reslate":"west_5"}},
    {"order":"dismiss_porter"}, "open_doors", {"order":{"reslate":"east_1"}}, "open_doors",
    {"order":{"reslate":"east_4"}}, {"order":"dismiss_porter"}, "open_doors",
    {"order":{"reslate":"east_6"}}, "open_doors", {"order":{"replace":"west_knee"}}, "open_doors",
    {"order":{"furnish":"suite"}}, "open_doors", {"order":"inspect"},
    {"order":{"replace":"west_5"}}, {"order":{"replace":"east_1"}}, {"order":{"replace":"east_5"}},
    {"order":{"replace":"lower_mast"}}, "open_doors", {"order":{"replace":"west_scissor"}},
    {"order":{"replace":"west_heel"}}, "open_doors", {"order":{"replace":"prop"}}, "open_doors",
    {"order":{"furnish":"heron"}}, {"order":{"furnish":"swan"}}, "open_doors",
    {"order":{"place_bucket":9}}, {"order":{"place_bucket":12}}, {"order":{"furnish":"otter"}},
    {"order":{"furnish":"teal"}}, {"order":"hire_porter"}, "open_doors",
    {"order":{"reslate":"east_3"}}, {"order":{"reslate":"east_5"}}, {"order":"dismiss_porter"},
    "open_doors", {"order":{"furnish":"coot"}}, {"order":{"furnish":"trout"}}, "open_doors",
    {"order":{"reslate":"east_2"}}, {"order":{"furnish":"pike"}}, "open_doors", {"order":"inspect"},
    {"order":{"furnish":"perch"}}, {"order":{"furnish":"newt"}}, "open_doors",
    {"order":{"reslate":"west_4"}}, {"order":{"furnish":"eel"}}, "open_doors",
    {"order":{"furnish":"toad"}}, "open_doors", {"order":{"build":"west_wing"}},
    {"order":"hire_porter"}, "open_doors", {"order":{"place_bucket":8}},
    {"order":{"reslate":"east_4"}}, {"order":{"furnish":"willow"}}, {"order":{"furnish":"iris"}},
    {"order":"dismiss_porter"}, "open_doors", {"order":{"reslate":"west_2"}}, "open_doors",
    {"order":{"build":"east_wing"}}, {"order":{"furnish":"alder"}}, "open_doors",
    {"order":{"furnish":"rush"}}, "open_doors", {"order":"inspect"}, {"order":{"replace":"east_4"}},
    "open_doors", "open_doors", {"order":{"patch":"west_6"}}, {"order":{"patch":"east_1"}},
    {"order":{"patch":"east_6"}}, "open_doors", {"order":{"place_bucket":6}}, "open_doors",
    {"order":"inspect"}, {"order":{"patch":"west_3"}}, "open_doors", "open_doors",
    {"order":{"patch":"west_6"}}, {"order":{"patch":"east_1"}}, {"order":{"patch":"east_6"}},
    "open_doors", "open_doors", {"order":"inspect"}, {"order":{"patch":"west_3"}}, "open_doors",
    {"order":{"patch":"east_3"}}, {"order":{"patch":"east_5"}}, "open_doors",
    {"order":{"patch":"west_6"}}, {"order":{"patch":"east_2"}}, {"order":{"patch":"east_4"}},
    "open_doors", "open_doors", {"order":"inspect"}, {"order":{"patch":"west_1"}},
    {"order":{"patch":"west_3"}}, {"order":{"patch":"west_5"}}, {"order":{"place_bucket":1}},
    "open_doors", {"order":{"patch":"west_4"}}, {"order":{"patch":"east_3"}},
    {"order":{"patch":"east_5"}}, {"order":{"patch":"west_wing_1"}},
    {"order":{"patch":"west_wing_2"}}, "open_doors", {"order":{"patch":"east_2"}},
    {"order":{"patch":"east_4"}}, {"order":{"place_bucket":7}}, {"order":{"place_bucket":14}},
    {"order":{"shut":"suite"}}, "open_doors", {"order":{"reopen":"suite"}}, "open_doors",
    "open_doors"
  ]
}
