// The advice that the director has seen and run the clock past. It doesn't stop the clock again.
import ./advice { Advice }
import ./course { Street }
import ./desk { Order }

// What a piece of advice stops the clock for. A reminder counts apart from its street's order, so
// each stops the clock once, whichever comes first.
type Question = order(Order) | reminder(Street)

fn questions_of(advice: Advice) -> List<Question> {
  var questions = List<Question>()
  if advice.order() is some(order) { questions.push(:order(order)) }
  if advice is :remind(street, _) { questions.push(:reminder(street)) }
  questions
}

pub type PassedOver { questions: Set<Question> }

pub fn PassedOver.new() -> PassedOver { PassedOver { questions: Set() } }

pub fn PassedOver.has(self, advice: Advice) -> Bool {
  questions_of(advice).all(question => @questions.has(question))
}

pub fn PassedOver.add(edit self, advice: Advice) {
  for question in questions_of(advice) { @questions.add(question) }
}

// Once a van or a team has gone, where the next should go is a new question.
pub fn PassedOver.ask_again_after(edit self, given: Order) {
  if given is :send_van(_) { @questions.retain(it => it is not :order(:send_van(_))) }
  if given is :search(_) { @questions.retain(it => it is not :order(:search(_))) }
}

test "a reminder and its street's order are each passed over once, in either order" {
  (first, second) = each(
    (Advice.reopen(:harbor), Advice.remind(:harbor, false)),
    (Advice.remind(:harbor, false), Advice.reopen(:harbor)),
  )
  var passed = PassedOver()
  passed.add(first)
  expect passed.has(first) and not passed.has(second) and not passed.has(:remind(:harbor, true))
  passed.add(second)
  expect passed.has(:remind(:harbor, true)) and not passed.has(:remind(:ropewalk, true))
}

test "sending a van or a team asks again about just that kind of advice" {
  advice: List<Advice> = [:send_van(:chapel, 600), :remind(:harbor, true), :search(3, 1)]
  (given, still_passed) = each(
    (Order.send_van(:ropery), [false, true, true]),
    (Order.search(8), [true, true, false]),
    (Order.reopen(:ropewalk), [true, true, true]),
  )
  var passed = PassedOver()
  for item in advice { passed.add(item) }
  passed.ask_again_after(given)
  expect advice.map(item => passed.has(item)) == still_passed
}
