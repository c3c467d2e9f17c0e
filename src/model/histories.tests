// The histories on which the program has to match the plain model: random ones, and some that are
// rarely drawn.
import server/scenarios
import ./driver { Step, check_history }
import ./model { Day, Person }
import ./pay { Rules }

type Steps = List<Step> where it.size <= 20

test "a random history matches a plain model" (steps: Steps, rules: Rules) with scenarios {
  set_time_limit(120s)
  check_history(steps, rules)
}

test "a random history that starts with --back-pay matches the model" (steps: Steps, rules: Rules)
    with scenarios {
  set_time_limit(120s)
  check_history(steps, rules, uses_back_pay: true)
}

test "a random history that starts with --from matches the model" (
  steps: Steps,
  rules: Rules,
  from: Day,
) with scenarios {
  set_time_limit(120s)
  check_history(
    steps + [Step.approve(none), Step.use_from(none)],
    rules,
    uses_back_pay: true,
    from: from,
  )
}

test "a week without work inside a bonus's period matches the model" with scenarios {
  check_history([
    :correct(:ann, :bonus(1, 0, 27, 10_000, by_week: true)),
    :correct(:ann, :week_off(1, has_rows: each(false, true))),
    :approve(:ann),
    :correct(:ann, :week_off(2, has_rows: each(false, true))),
    :approve(none),
    :correct(:ann, :work(8, 1)),
  ])
}

test "overpayments and their recovery match the model" with scenarios {
  check_history([
    :correct(:bo, :pay(0, 100_000)),
    :approve(none),
    :correct(:bo, :bonus(0, 0, 6, 50_003, by_week: false)),
    :approve(:bo),
    :correct(:bo, :raise(24, 1900)),
    :correct(:bo, :recover(0, 50_000)),
    :correct(:bo, :recover(1, each(1000, 10_000, 100_000))),
  ])
}

test "a bonus that can't be spread stops only its own employee" with scenarios {
  check_history([
    :correct(:bo, :week_off(3, has_rows: true)),
    :correct(:bo, :bonus(1, 21, 27, 1, by_week: false)),
    :approve(:ann),
    :approve(:bo),
  ])
}

test "hours that start late or end early match the model" with scenarios {
  check_history([
    :correct(:ann, :week_off(each(0, 3), has_rows: each(false, true))),
    :correct(:bo, :week_off(3, has_rows: false)),
    :correct(:bo, :bonus(1, 20, 21, 1, by_week: true)),
    :approve(:bo),
  ])
}

test "approvals with other numbers match the model" with scenarios {
  check_history([
    :approve(none),
    :change_rules(Rules { threshold: each(140, 160, 180), percent: each(25, 75) }),
    :approve(:ann),
  ])
}

test "back pay that's no longer needed, and its recovery, match the model" with scenarios {
  check_history([
    :use_back_pay(true),
    :approve(none),
    :correct(:ann, :raise(7, 1900)),
    :approve(:ann),
    :correct(:ann, :pay_wages(3, each(0, 100_000))),
    :correct(:ann, :recover_wages(1, each(10, 100), extra_cent: each(false, true))),
  ])
}

test "approvals with and without --back-pay match the model" with scenarios {
  check_history([
    :approve(:bo),
    :use_back_pay(true),
    :change_rules(Rules { threshold: 180, percent: 50 }),
    :approve(none),
    :correct(:bo, each(:forget_wages(1), :week_off(1, has_rows: false), :raise(3, 2500))),
    :use_back_pay(false),
    :approve(none),
    :use_back_pay(true),
  ])
}

test "spare adjustments on either side of --from match the model" with scenarios {
  check_history([
    :use_back_pay(true),
    :approve(none),
    :correct(
      :ann,
      each(:bonus(0, 0, 6, 60_000, by_week: false), :bonus(0, 21, 27, 60_000, by_week: false)),
    ),
    :correct(:ann, :raise(0, each(1900, 2200))),
    :correct(:ann, :raise(14, each(1900, 2300))),
    :use_from(each(13, 14)),
    :approve(none),
    :use_from(none),
  ])
}

test "weeks that were last approved with different numbers match the model" with scenarios {
  check_history([
    :approve(each(none, Person.bo)),
    :change_rules(
      each(Rules { threshold: 140, percent: 50 }, Rules { threshold: 160, percent: 75 })
    ),
    :use_from(21),
    :approve(each(none, Person.ann)),
    :use_from(each(0, 7)),
    :approve(none),
    :use_from(none),
  ])
}
