// Runs generated histories on the server and on a plain model. The model knows a choice only by its
// meaning, which is a color, so it has none of the server's numbers, shuffles or pairings.
import keys
import server/scenarios
import ./board { apply, chief, report_lines, with_server }

with scenarios, Keys, keys.KeyChecks = board.fake_keys()

type Color = red | green | blue
type QuestionNumber = Int where 1 <= it <= 4
type OrderNumber = Int where 0 <= it <= 5

const orders: List<List<Color>> = [
  [:red, :green, :blue],
  [:green, :blue, :red],
  [:blue, :green, :red],
  [:blue, :red, :green],
  [:red, :blue, :green],
  [:green, :red, :blue],
]

// Each question has its own words for the colors, and was written in its own order.
fn words(question: Int, color: Color) -> Text { "{color.name} {question}" }
fn position(colors: [Color], color: Color) -> Int { colors.find(color) else panic("it has each") }
fn number_of(question: Int, color: Color) -> Int { position(orders[question], color) + 1 }

data Asked { question: Int, printed: List<Color> }
data Sitter { script: Int, picked: List<Color?>, history: List<Text> }
data Exam { asked: List<Asked>, is_taken: Bool = false, sitters: List<Sitter> = [] }

// `answers` has the questions that are still in the bank.
data Model {
  answers: Map<Int, Color> = Map(),
  merged_into: Map<Int, Int> = Map(),
  exams: List<Exam> = [],
  scripts: Int = 0,
}

fn Model.survivor(self, question: Int) -> Int {
  @survivor(@merged_into.get(question) else return question)
}

fn Model.mark(self, asked: [Asked], picked: [Color?]) -> Text {
  var right = 0, counted = 0
  for at, each in asked {
    answer = @answers.get(@survivor(each.question)) else continue
    counted += 1
    if picked[at] == answer { right += 1 }
  }

  if counted == 0 { return "0/0 none" }
  grade = if 4 * right >= 3 * counted { "A" } else if 2 * right >= counted { "B" } else { "U" }
  "{right}/{counted} {grade}"
}

fn Model.set_paper(edit self, order: Int) {
  var asked =
    @answers.keys().map(question => Asked { question, printed: orders[(order + question) % 6] })
  if order % 2 == 1 { asked.reverse() }
  if order >= 4 { _ = asked.pop() }
  if asked.is_empty() { return }

  items =
    asked.map(each => (each.question, each.printed.map(color => number_of(each.question, color))))
  @exams.push(Exam { asked })
  expect board.new_paper(items) == @exams.size
}

// The paper is taken first, if it hasn't been.
fn Model.sit(edit self, paper: Int, colors: [Color?]) {
  exam = copy @exams[paper - 1]
  if exam.asked.is_empty() { return }
  if not exam.is_taken {
    expect board.take_edition(paper, board.edition(paper)).status() == 204
  }

  picked = List.filled_by(exam.asked.size, at => colors[at])
  var letters = ""
  for at, each in exam.asked {
    letters.push(if picked[at] is some(color) { "ABC"[position(each.printed, color)] } else { '-' })
  }

  @scripts += 1
  expect board.load(paper, ["c{@scripts} {letters}"]).int_at("scripts.0.id") == @scripts
  sitter = Sitter { script: @scripts, picked, history: [@mark(exam.asked, picked)] }
  @exams[paper - 1].is_taken = true
  @exams[paper - 1].sitters.push(sitter)
}

type Fix = rekey(Color) | withdraw | merge(QuestionNumber)

fn Model.allows(self, question: Int, fix: Fix) -> Bool {
  answer = @answers.get(question) else return false
  match fix {
    :rekey(color) => color != answer
    :withdraw => true
    :merge(into) => into != question and @answers.get(into) == answer
  }
}

// Returns the impact report.
fn Model.correct(edit self, question: Int, fix: Fix) -> List<Text> {
  before = copy self
  match fix {
    :rekey(color) => @answers[question] = color
    :withdraw => _ = @answers.swap_remove(question)
    :merge(into) => {
      _ = @answers.swap_remove(question)
      @merged_into[question] = into
    }
  }

  var report = List<Text>()
  for at, exam in before.exams {
    var numbers = List<Int>()
    for index, each in exam.asked {
      if before.survivor(each.question) == question { numbers.push(index + 1) }
    }

    if numbers.is_empty() { continue }
    effect = if exam.is_taken { "rescored" } else { @exams[at].repair(numbers[0] - 1, fix) }
    report.push("paper {at + 1} {effect} {numbers} of {exam.sitters.size}")
    for index, sitter in exam.sitters {
      (was, now) = (before.mark(exam.asked, sitter.picked), @mark(exam.asked, sitter.picked))
      @exams[at].sitters[index].history.push(now)
      if was.cut(' ').1 != now.cut(' ').1 { report.push("c{sitter.script} {was} -> {now}") }
    }
  }

  report
}

fn Exam.repair(edit self, at: Int, fix: Fix) -> Text {
  if fix is :rekey(_) { return "rekeyed" }
  if fix is :merge(into) and not @asked.any(each => each.question == into) {
    @asked[at].question = into
    return "question_replaced"
  }

  _ = @asked.remove(at)
  "question_removed"
}

fn Model.try_fix(edit self, question: Int, fix: Fix) {
  body = match fix {
    :rekey(color) => board.rekey(question, number_of(question, color))
    :withdraw => board.withdraw(question)
    :merge(into) =>
      board.merge(question, into, orders[question].map(color => number_of(into, color)))
  }

  (preview, made) = (chief().post("/corrections/preview", body), apply(body))
  if not @allows(question, fix) {
    is_own = fix is :merge(into) and into == question and @answers.has(question)
    expect made.status() == if is_own { 400 } else { 409 }
    expect preview.body == made.body
    return
  }

  expect report_lines(made) == @correct(question, fix)
  expect preview.json_at("papers") == made.json_at("papers")
  expect chief().get("/corrections/{made.int_at("correction.id")}").body == made.body
}

fn Model.expect_same_as_server(self) {
  for at, exam in @exams {
    (printed, keys) = (chief().get("/papers/{at + 1}"), board.key_letters(at + 1))
    expect printed.int_at("booklet.questions.size") == exam.asked.size
    for index, each in exam.asked {
      path = "booklet.questions.{index}"
      expect printed.int_at("{path}.number") == index + 1
      for place, color in each.printed {
        expect printed.text_at("{path}.choices.{place}.text") == words(each.question, color)
      }

      answer = @answers.get(@survivor(each.question)) else continue
      expect keys[index] == "ABC"[position(each.printed, answer)]
    }

    for sitter in exam.sitters {
      expect board.history(sitter.script) == sitter.history
      script = chief().get("/scripts/{sitter.script}")
      for index, picked in sitter.picked {
        if picked is some(color) {
          expect script.text_at("answers.{index}.picked.text")
            == words(exam.asked[index].question, color)
        } else {
          expect script.json_at("answers.{index}.picked") == "null"
        }
      }
    }
  }
}

// `agree_and_merge` corrects the duplicate's key first, since few merges would succeed by chance.
type Action =
  | set_paper(OrderNumber)
  | sit(u8, [Color?; 4])
  | fix(QuestionNumber, Fix)
  | agree_and_merge(QuestionNumber, QuestionNumber)

// A list would often be too short to correct a question after a merge.
type Actions = [Action; 16]

fn play(actions: [Action]) {
  var model = Model {}
  for question in 1..=4 {
    choices = orders[question].map(color => words(question, color))
    _ = board.new_question(choices.map(choice => choice[..]), number_of(question, :red))
    model.answers[question] = :red
  }

  for order in [0, 5] { model.set_paper(order) }
  model.sit(1, [:red, :red, :green, :blue])
  model.sit(1, [:green, :blue, :red, none])

  for action in actions {
    match action {
      :set_paper(order) => model.set_paper(order)
      :sit(paper, colors) => model.sit(Int(paper) % model.exams.size + 1, colors)
      :fix(question, fix) => model.try_fix(question, fix)
      :agree_and_merge(question, into) => {
        if model.answers.get(into) is some(color) { model.try_fix(question, :rekey(color)) }
        model.try_fix(question, :merge(into))
      }
    }
  }

  model.expect_same_as_server()
}

test "the server agrees with a model that knows choices by their meaning" (actions: Actions) {
  set_time_limit(5m)
  with_server(() => play(actions))
}

test "the server agrees with the model along a chain of merges" {
  with_server(() => play([
    :fix(4, :rekey(:blue)),
    :fix(3, :merge(4)),
    :fix(2, :merge(1)),
    :agree_and_merge(1, 3),
    :set_paper(3),
    :agree_and_merge(3, 4),
    :sit(1, [:green, :blue, :blue, :blue]),
    :fix(4, :rekey(:green)),
    :sit(0, [:green, :green, :green, :red]),
    :fix(4, :withdraw),
  ]))
}
