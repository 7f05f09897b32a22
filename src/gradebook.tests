test "a row has each result, and a score only if they're all decided" {
  expect heading(["big", "small"]) == "student,big,small,score\n".bytes
  expect row("ann.py", [:passed, :passed]) == "ann.py,passed,passed,2\n".bytes
  expect row("bo.py", [:too_slow, :wrong_answer(3)]) == "bo.py,too slow,wrong answer,0\n".bytes
  expect row("cy.py", [:unable_to_judge, :passed]) == "cy.py,unable to judge,passed,\n".bytes
  expect row("di.py", [:stuck_waiting, :failed]) == "di.py,stuck waiting,failed,0\n".bytes
  expect row("ed.py", [:passed, :not_run]) == "ed.py,passed,not run,\n".bytes
}

test "only a name with a comma, a double quote or a line break is quoted" {
  (name, shown) = each(
    (`Lee, "Al".sh`, `"Lee, ""Al"".sh"`),
    ("a,b", `"a,b"`),
    (`"`, `""""`),
    ("a\nb", "\"a\nb\""),
    ("a\rb", "\"a\rb\""),
    (" a\t'b'; ", " a\t'b'; "),
    ("\u{feff}é", "\u{feff}é"),
    ("=1", "=1"),
  )
  expect heading([name]) == "student,{shown},score\n".bytes
  expect row(name, [:passed]) == "{shown},passed,1\n".bytes
}

test "a name that isn't UTF-8 keeps its bytes" {
  name: List<u8> = ['J', 'o', 's', 0xe9]
  expect row(system.decode_file_name(name), [:failed]) == concat([name, ",failed,0\n"])
}
