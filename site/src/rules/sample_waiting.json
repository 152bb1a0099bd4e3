{
  "seed": 19,
  "edition": 2,
  "moves": [
    {"order":{"place_bucket":10}}, {"order":{"place_bucket":3}}, {"order":{"place_bucket":5}},
    {"order":{"place_bucket":11}}, {"order":{"reslate":"west_1"}}, {"order":{"reslate":"east_4"}},
    {"order":"hire_porter"}, {"order":"hire_porter"}, "open_doors", {"order":{"reslate":"west_5"}},
    {"order":"dismiss_porter"}, "open_doors", {"order":{"reslate":"east_1"}},
    {"order":{"replace":"west_5"}}, {"order":"dismiss_porter"}, "open_doors",
    {"order":{"replace":"east_1"}}, "open_doors", {"order":{"reslate":"east_6"}}, "open_doors",
    {"order":{"replace":"west_knee"}}, "open_doors", {"order":{"furnish":"suite"}}, "open_doors",
    {"order":"inspect"}, {"order":{"replace":"east_5"}}, {"order":{"replace":"west_scissor"}},
    "open_doors", {"order":{"replace":"east_scissor"}}, {"order":{"replace":"west_heel"}},
    "open_doors", {"order":{"replace":"lower_mast"}}, {"order":{"replace":"prop"}}, "open_doors",
    {"order":{"furnish":"heron"}}, "open_doors", {"order":{"place_bucket":9}},
    {"order":{"place_bucket":12}}, {"order":{"furnish":"swan"}}, {"order":{"furnish":"otter"}},
    {"order":"hire_porter"}, "open_doors", {"order":{"reslate":"east_3"}},
    {"order":{"reslate":"east_5"}}, "open_doors", "open_doors", {"order":{"reslate":"east_2"}},
    "open_doors", {"order":"inspect"}, "open_doors", {"order":{"reslate":"west_4"}},
    {"order":{"replace":"east_strut"}}, "open_doors", {"order":"dismiss_porter"}, "open_doors",
    {"order":{"build":"west_wing"}}, {"order":{"furnish":"teal"}}, {"order":{"furnish":"coot"}},
    {"order":{"furnish":"trout"}}, "open_doors", {"order":{"place_bucket":8}},
    {"order":{"furnish":"willow"}}, {"order":{"furnish":"iris"}}, "open_doors",
    {"order":{"reslate":"west_2"}}, {"order":"hire_porter"}, "open_doors",
    {"order":{"build":"east_wing"}}, {"order":"dismiss_porter"}, "open_doors",
    {"order":{"furnish":"alder"}}, {"order":{"furnish":"rush"}}, {"order":{"furnish":"pike"}},
    "open_doors", {"order":"inspect"}, {"order":{"furnish":"perch"}}, {"order":{"furnish":"newt"}},
    "open_doors", {"order":{"reslate":"west_6"}}, {"order":"hire_porter"}, "open_doors",
    {"order":{"reslate":"east_1"}}, {"order":{"reslate":"east_4"}}, {"order":"dismiss_porter"},
    "open_doors", {"order":{"place_bucket":6}}, {"order":{"replace":"east_4"}},
    {"order":"hire_porter"}, {"order":"hire_porter"}, "open_doors", {"order":{"reslate":"west_1"}},
    {"order":{"reslate":"west_3"}}, {"order":{"reslate":"east_6"}}, "open_doors",
    {"order":"dismiss_porter"}, "open_doors", {"order":{"reslate":"east_3"}}, "open_doors",
    {"order":"inspect"}, {"order":{"replace":"west_1"}}, {"order":{"replace":"east_3"}},
    {"order":{"replace":"east_6"}}, {"order":{"replace":"east_heel"}},
    {"order":{"do_next":{"timber":"east_heel"}}}, {"order":{"patch":"east_6"}}, "open_doors",
    {"order":{"do_next":{"timber":"east_6"}}}, "open_doors",
    {"order":{"do_next":{"timber":"east_3"}}}, {"order":{"patch":"east_3"}}, "open_doors",
    {"order":{"reslate":"east_5"}}, {"order":{"do_next":{"slates":"east_5"}}}, "open_doors",
    {"order":"inspect"}, {"order":{"reslate":"east_2"}}, {"order":{"replace":"east_5"}},
    {"order":{"replace":"east_knee"}}, {"order":{"do_next":{"timber":"east_knee"}}},
    {"order":{"patch":"east_2"}}, {"order":"hire_porter"}, "open_doors",
    {"order":{"reslate":"west_5"}}, {"order":{"replace":"prop"}},
    {"order":{"do_next":{"timber":"prop"}}}, {"order":{"patch":"west_5"}},
    {"order":"dismiss_porter"}, "open_doors", {"order":{"reslate":"west_4"}},
    {"order":{"replace":"west_5"}}, {"order":{"do_next":{"timber":"west_5"}}},
    {"order":{"place_bucket":1}}, "open_doors", {"order":{"reslate":"west_wing_1"}},
    {"order":{"reslate":"west_wing_2"}}, {"order":{"do_next":{"slates":"west_wing_2"}}},
    {"order":{"patch":"west_wing_2"}}, "open_doors", {"order":"inspect"},
    {"order":{"replace":"west_4"}}, {"order":{"replace":"west_6"}},
    {"order":{"replace":"west_knee"}}, {"order":{"do_next":{"timber":"west_knee"}}},
    {"order":{"patch":"west_wing_1"}}, {"order":{"place_bucket":14}}, "open_doors",
    {"order":{"reslate":"east_wing_1"}}, {"order":{"reslate":"east_wing_2"}},
    {"order":{"replace":"west_2"}}, {"order":{"replace":"west_3"}},
    {"order":{"do_next":{"timber":"west_3"}}}, {"order":{"patch":"east_wing_2"}}, "open_doors"
  ]
}
