test "a township's period is judged by the words after it" {
  (ending, expected): (Str, Period?) = each(
    ("W", none),
    ("W.", none),
    ("West.", some(Period.ends_sentence)),
    ("W. The N2", some(Period.ends_sentence)),
    ("W. in Adams County. The N2", some(Period.ends_sentence)),
    ("W. in County of Ste. The N2", some(Period.ends_sentence)),
    ("W. And the N2", some(Period.in_doubt)),
    ("W, in County of Ste. And the N2", some(Period.in_doubt)),
    ("W. In Adams County, Ohio, and (the N2)", some(Period.in_doubt)),
    ("W. And except the N2", none),
    ("W. In Adams County, except the N2", none),
    ("W., Adams County, and the N2", none),
  )
  expect tokens.tokenize("T3N R4{ending}")[0] is :township(_, period) and period == expected
}
