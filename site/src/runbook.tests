import json
import time { Date }

fn Runbook.ledger(self) -> Ledger { @kept else panic("a run has been started") }

fn Runbook.pay(edit self, is_catch: Bool = false) {
  seen = @ledger()
  var next = copy seen
  if next.is_caught { next.next_fish() }
  next.enter(next.asked.size, false, is_catch)
  expect @record(seen, next)
}

fn started(number: RunNumber) -> Runbook {
  var book = Runbook()
  expect book.open(number, none)
  book
}

test "a run with a question is only replaced if it's the one that was given up" {
  var book = started(6)
  expect book.open(7, none)
  book.pay()
  expect not book.open(8, none) and not book.open(8, 6) and book.open(7, 7)
  expect book.ledger().purse() == 11
  expect book.open(8, 7) and book.ledger().purse() == 12
}

test "a run is still at stake between two fish, and isn't once it has ended" {
  var book = started(7)
  book.pay(is_catch: true)
  var next = book.ledger()
  next.next_fish()
  expect book.record(book.ledger(), next) and book.at_stake() == 7
  for _ in 0..14 { book.pay() }
  expect book.at_stake() is none and book.open(8, none)
}

test "a number is practice once it has had a question, and practice sets no best" {
  var book = started(7)
  expect book.open(8, none) and book.open(7, none) and not book.ledger().is_practice
  book.pay(is_catch: true)
  expect book.best == 1 and book.open(8, 7) and book.open(7, none) and book.ledger().is_practice
  for _ in 0..3 { book.pay(is_catch: true) }
  expect book.best == 1 and book.open(8, 7) and not book.ledger().is_practice
  for _ in 0..2 { book.pay(is_catch: true) }
  expect book.best == 2
}

test "a move from a run that has since gone on isn't kept" {
  var book = started(7)
  seen = book.ledger()
  var next = copy seen
  next.enter(29, true, false)
  book.pay()
  expect not book.record(seen, next) and book.ledger().asked == [0]
}

fn march(day: Int) -> Date { Date { year: 2027, month: 3, day } }

test "a run is a day's only if it's started on that day, and stays what it started as" {
  (start, day) = each((1, none), (2, some(march(2))), (3, none))
  var book = Runbook()
  expect book.open(270302, none, today: march(start)) and book.ledger().day == day
  book.pay(is_catch: true)
  book.pay()
  expect book.open(270302, none, today: march(each(1, 2, 3))) and book.ledger().day == day
}

test "a run that was saved before there were days' runs is ordinary" {
  accounts = `"earlier":0,"paid":1,"asked":[0],"free":[],"is_caught":false`
  kept = `{"number":270301,"is_practice":false,` + accounts + "}"
  book = json.decode<Runbook>(`{"kept":` + kept + `,"best":4,"tried":[270301]}`)
  expect book.ledger().day is none and book.ledger().purse() == 11 and book.best == 4
}

test "only an earlier day's run gives way to today's" {
  (start, today) = (each(1, 2, 3), each(1, 2, 3, 8))
  var book = Runbook()
  expect book.open(270302, none, today: march(start)) and book.renew(none, march(today))
  expect book.ledger().number == if start == 2 and today > 2 { 270300 + today } else { 270302 }
}

test "a day's run gives way in a new century too, though the number falls" {
  var book = Runbook()
  expect book.open(991231, none, today: Date { year: 2099, month: 12, day: 31 })
  expect book.renew(none, Date { year: 2100, month: 1, day: 1 }) and book.ledger().number == 101
}
