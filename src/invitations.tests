test "a code is 12 to 64 letters, digits or hyphens, and a repeated one counts once" {
  expect parse("Az09-Az09-Az,{"z".repeat(64)},Az09-Az09-Az,az09-az09-az")?.size == 3
  for code in ["", "z".repeat(11)[..], "z".repeat(65)[..], "first_code_0001", "première-code"] {
    expect parse(code) is none and parse("first-code-0001,{code}") is none
  }

  expect parse("first-code-0001, second-code-0002") is none
  expect parse(",first-code-0001") is none and parse("first-code-0001\n") is none
}
