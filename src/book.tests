const ada = Guest { name: "Ada", habit: :left_wall, wish: 400, arrival: 30 }

test "one tick makes the difference at each end of a wish" {
  expect [0, 299, 300, 500, 501].map(length => ada.verdict(length))
    == [:bored, :bored, :delighted, :delighted, :stranded]
}

test "a closer visit earns more stars" {
  lengths = [299, 300, 349, 350, 379, 380, 400, 420, 421, 450, 451, 500, 501]
  expect lengths.map(length => Entry { guest: ada, ticks: length }.stars())
    == [0, 1, 1, 2, 2, 3, 3, 3, 2, 2, 1, 1, 0]
}

expect ada.patience() == 600
