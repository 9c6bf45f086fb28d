// Which seconds count toward the receipt's time. The carrier keeps this clock.
import ./carrier { Pace }
import ./outing { Outing, finish, leave, order_all, play, with_last_can }

test "the last bag comes along at either pace, and the wait isn't timed" {
  pace = each(Pace.walk, :run)
  var outing = Outing(:nothing, each(1..=3)), unladen = Outing(:nothing, 1)
  order_all(edit outing, [:pack(:can), :pack(:can)])
  outing.toggle_pace(pace)
  unladen.toggle_pace(pace)
  expect leave(edit outing) == [:took_last_bag(:middle)] and outing.world.has_arrived(0)
  receipt = finish(edit outing)
  expect receipt.grams == 2000 and receipt.verdict() == "One trip!"
  expect receipt.seconds == finish(edit unladen).seconds
}

test "packing after Stop isn't timed" {
  var outing = Outing(:nothing, 1)
  outing.toggle_pace(:walk)
  expect play(edit outing, 0.2) == []
  outing.toggle_pace(:walk)
  outing.order(:pack(:can))
  expect play(edit outing, 30.0) == []
  outing.toggle_pace(:walk)
  expect leave(edit outing) == [:took_last_bag(:middle)]
  receipt = finish(edit outing)
  expect receipt.grams == 1000 and 16.5 <= receipt.seconds <= 17.2
}

test "a stop on the path is timed" {
  var outing = with_last_can([])
  outing.toggle_pace(:walk)
  expect leave(edit outing) == [:took_last_bag(:middle)]
  for seconds in [2.0, 5.0] {
    expect play(edit outing, seconds) == []
    outing.toggle_pace(:walk)
  }

  expect finish(edit outing).seconds.is_near(21.7, 0.1)
}
