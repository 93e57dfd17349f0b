const bram = book.Guest { name: "Bram", habit: :chaser, wish: 400, arrival: 1 }

test "a remark fits the visit, and only someone who was fetched speaks of a rescue" {
  expect remark(Entry { guest: bram, ticks: 299 }) == "That was a corridor, not a maze."
  expect remark(Entry { guest: bram, ticks: 300 }) == "I swear the walls moved!"
  expect remark(Entry { guest: bram, ticks: 400 }) == "Perfectly, gloriously lost!"
  expect remark(Entry { guest: bram, ticks: 600 }) == "I've missed my bus."
  expect remark(Entry { guest: bram, ticks: 600, was_fetched: true })
    == "Rescued. In a wheelbarrow."
}
