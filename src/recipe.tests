test "any command that's written is recognized" (request: Request, repaints: List<Repaint>) {
  expect is_command(Recipe(request, repaints).command())
}

const usual = "rabbit-jumps --rows 6 --columns 6 --seed 1 --changes 200000"

expect is_command(usual)
expect not is_command(each("", "rabbit-jumps", "rabbit-jumps is fun", "rabbit-jumps --seed 1"))
expect not is_command(usual + each(" ", "\n", "; rm key.svg", " --out yard", " --seed 2", " B4=3"))
expect not is_command(usual + each(" --repaint", " --repaint B4=3 --repaint A1=1"))

test "a command that's written in another way isn't recognized" {
  (part, other) = each(
    ("rabbit-jumps", "rabbit-hops"),
    ("--rows 6", "--rows 11"),
    ("--rows 6 --columns 6", "--columns 6 --rows 6"),
    ("--seed 1", "--seed 01"),
    ("--seed 1", "--seed 18446744073709551616"),
    ("--seed", "--jumps 5-5 --seed"),
    ("--seed", "--longest 1 --seed"),
    ("--seed", "--wander 0 --seed"),
    ("200000", "0"),
  )
  expect not is_command(usual.replace(part, other))
}

test "only a digit can be slipped into a command" (stray: Char) {
  for at in 0..=usual.size {
    expect stray is '0'..='9' or not is_command("{usual[..at]}{stray}{usual[at..]}")
  }
}
