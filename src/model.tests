// Runs generated histories on the server and on a plain model. The model knows a choice only by its
// meaning, which is a color, so it has none of the server's numbers, shuffles or pairings.
import json { Json }
import keys
import random
import server/scenarios
import ./board { apply, chief, report_lines, with_server }

with scenarios, Keys, keys.KeyChecks = board.fake_keys()

type Color = red | green | blue | gold | pink
type ChoiceCount = Int where 2 <= it <= 5
type QuestionNumber = Int where 1 <= it <= 5

// Two questions have the same words for a color only if they're in the same style.
type Style = pale | deep | dull

// A question as its author wrote it.
data Written { colors: List<Color>, style: Style }

fn Written.words(self, color: Color) -> Text { "{@style.name} {color.name}" }
fn Written.number_of(self, color: Color) -> Int { position(@colors, color) + 1 }
fn position(colors: [Color], color: Color) -> Int { colors.find(color) else panic("it has each") }

// A question has the first few colors, so this turns any color into one of its own.
fn among(colors: [Color], color: Color) -> Color { Color.all[Int(color) % colors.size] }

fn shuffled_colors(count: Int, edit rng: random.Rng) -> List<Color> {
  var colors = List.filled_by(count, at => Color.all[at])
  rng.shuffle(edit colors)
  colors
}

data Band is Json { grade: Text, percent: Int }

// `thirds` is out of order, and has a boundary on each side of 1 in 3 and of 2 in 3.
type Scale = usual | thirds | extremes | single

fn Scale.bands(self) -> List<Band> {
  percents: List<Int> = match self {
    :usual => [75, 50, 0]
    :thirds => [34, 0, 67, 33, 66]
    :extremes => [0, 1, 100]
    :single => [0]
  }

  percents.map(percent => Band { grade: "G{percent}", percent })
}

data Asked { question: Int, printed: List<Color> }
data Sitter { script: Int, picked: List<Color?>, history: List<Text> }
data Exam { asked: List<Asked>, scale: Scale, is_taken: Bool = false, sitters: List<Sitter> = [] }

// `answers` has the questions that are still in the bank.
data Model {
  questions: List<Written> = [],
  answers: Map<Int, Color> = Map(),
  merged_into: Map<Int, Int> = Map(),
  exams: List<Exam> = [],
  scripts: Int = 0,
}

fn Model.written(self, question: Int) -> Written { @questions[question - 1] }

fn Model.survivor(self, question: Int) -> Int {
  @survivor(@merged_into.get(question) else return question)
}

fn Model.mark(self, exam: Exam, picked: [Color?]) -> Text {
  var right = 0, counted = 0
  for at, each in exam.asked {
    answer = @answers.get(@survivor(each.question)) else continue
    counted += 1
    if picked[at] == answer { right += 1 }
  }

  if counted == 0 { return "0/0 none" }
  var percent = 100 * right / counted
  bands = exam.scale.bands()
  while not bands.any(band => band.percent == percent) { percent -= 1 }
  "{right}/{counted} G{percent}"
}

fn Model.add_question(edit self, written: Written, answer: Color) {
  @questions.push(written)
  @answers[@questions.size] = answer
  choices = written.colors.map(color => written.words(color))
  expect board.new_question(choices.map(choice => choice[..]), written.number_of(answer))
    == @questions.size
}

// The seed shuffles the questions and their choices. If it's odd, one question is left out.
fn Model.set_paper(edit self, seed: u8, scale: Scale) {
  var rng = random.new(seed), asked = List<Asked>()
  for question, _ in @answers {
    asked.push(Asked {
      question,
      printed: shuffled_colors(@written(question).colors.size, edit rng),
    })
  }

  rng.shuffle(edit asked)
  if seed % 2 == 1 { _ = asked.pop() }
  if asked.is_empty() { return }

  items = asked.map(each => {
    (each.question, each.printed.map(color => @written(each.question).number_of(color)))
  })

  @exams.push(Exam { asked, scale })
  body = board.paper_body(items, json.encode(scale.bands()))
  expect chief().post("/papers", body).int_at("paper.id") == @exams.size
}

// The paper is taken first, if it hasn't been.
fn Model.sit(edit self, paper: Int, colors: [Color?]) {
  exam = copy @exams[paper - 1]
  if exam.asked.is_empty() { return }
  if not exam.is_taken {
    expect board.take_edition(paper, board.edition(paper)).status() == 204
  }

  picked = List.filled_by(
    exam.asked.size,
    at => colors[at % colors.size].map(color => among(exam.asked[at].printed, color)),
  )
  var letters = ""
  for at, each in exam.asked {
    letters.push(
      if picked[at] is some(color) { "ABCDE"[position(each.printed, color)] } else { '-' }
    )
  }

  @scripts += 1
  expect board.load(paper, ["c{@scripts} {letters}"]).int_at("scripts.0.id") == @scripts
  sitter = Sitter { script: @scripts, picked, history: [@mark(exam, picked)] }
  @exams[paper - 1].is_taken = true
  @exams[paper - 1].sitters.push(sitter)
}

type Pairing = given | by_words
type Fix = rekey(Color) | withdraw | merge(QuestionNumber, Pairing)

fn Model.allows(self, question: Int, fix: Fix) -> Bool {
  answer = @answers.get(question) else return false
  match fix {
    :rekey(color) => color != answer
    :withdraw => true
    :merge(into, pairing) => into != question
      and @answers.get(into) == answer
      and @written(into).colors.size == @written(question).colors.size
      and (pairing is :given or @written(into).style == @written(question).style)
  }
}

// Returns the impact report.
fn Model.correct(edit self, question: Int, fix: Fix) -> List<Text> {
  before = copy self
  match fix {
    :rekey(color) => @answers[question] = color
    :withdraw => _ = @answers.swap_remove(question)
    :merge(into, _) => {
      _ = @answers.swap_remove(question)
      @merged_into[question] = into
    }
  }

  var report = List<Text>()
  for at, exam in before.exams {
    var numbers = List<Int>()
    for index, each in exam.asked {
      if before.survivor(each.question) == question { numbers.push(index + 1) }
    }

    if numbers.is_empty() { continue }
    effect = if exam.is_taken { "rescored" } else { @exams[at].repair(numbers[0] - 1, fix) }
    report.push("paper {at + 1} {effect} {numbers} of {exam.sitters.size}")
    for index, sitter in exam.sitters {
      (was, now) = (before.mark(exam, sitter.picked), @mark(exam, sitter.picked))
      @exams[at].sitters[index].history.push(now)
      if was.cut(' ').1 != now.cut(' ').1 { report.push("c{sitter.script} {was} -> {now}") }
    }
  }

  report
}

fn Exam.repair(edit self, at: Int, fix: Fix) -> Text {
  if fix is :rekey(_) { return "rekeyed" }
  if fix is :merge(into, _) and not @asked.any(each => each.question == into) {
    @asked[at].question = into
    return "question_replaced"
  }

  _ = @asked.remove(at)
  "question_removed"
}

fn Model.try_fix(edit self, question: Int, wanted: Fix) {
  written = @written(question)
  fix: Fix = if wanted is :rekey(color) { :rekey(among(written.colors, color)) } else { wanted }
  body = match fix {
    :rekey(color) => board.rekey(question, written.number_of(color))
    :withdraw => board.withdraw(question)
    :merge(into, :by_words) => board.merge(question, into)
    :merge(into, :given) => {
      partners = written.colors.filter_map(color => @written(into).colors.find(color))
      board.merge(question, into, partners.map(at => at + 1))
    }
  }

  (preview, made) = (chief().post("/corrections/preview", body), apply(body))
  if not @allows(question, fix) {
    is_own = fix is :merge(into, _) and into == question and @answers.has(question)
    expect made.status() == if is_own { 400 } else { 409 }
    expect preview.body == made.body
    return
  }

  expect report_lines(made) == @correct(question, fix)
  expect preview.json_at("papers") == made.json_at("papers")
  expect chief().get("/corrections/{made.int_at("correction.id")}").body == made.body
}

fn Model.expect_same_as_server(self) {
  for at, exam in @exams {
    (printed, keys) = (chief().get("/papers/{at + 1}"), board.key_letters(at + 1))
    expect printed.int_at("booklet.questions.size") == exam.asked.size
    for index, each in exam.asked {
      path = "booklet.questions.{index}"
      expect printed.int_at("{path}.number") == index + 1
      for place, color in each.printed {
        expect printed.text_at("{path}.choices.{place}.text")
          == @written(each.question).words(color)
      }

      answer = @answers.get(@survivor(each.question)) else continue
      expect keys[index] == "ABCDE"[position(each.printed, answer)]
    }

    for sitter in exam.sitters {
      expect board.history(sitter.script) == sitter.history
      script = chief().get("/scripts/{sitter.script}")
      for index, picked in sitter.picked {
        if picked is some(color) {
          expect script.text_at("answers.{index}.picked.text")
            == @written(exam.asked[index].question).words(color)
        } else {
          expect script.json_at("answers.{index}.picked") == "null"
        }
      }
    }
  }
}

// `agree_and_merge` corrects the duplicate's key first, since few merges would succeed by chance.
type Action =
  | set_paper(u8, Scale)
  | sit(u8, [Color?; 5])
  | fix(QuestionNumber, Fix)
  | agree_and_merge(QuestionNumber, QuestionNumber, Pairing)

fn Model.act(edit self, action: Action) {
  match action {
    :set_paper(seed, scale) => @set_paper(seed, scale)
    :sit(paper, colors) => @sit(Int(paper) % @exams.size + 1, colors)
    :fix(question, fix) => @try_fix(question, fix)
    :agree_and_merge(question, into, pairing) => {
      if @answers.get(into) is some(color) { @try_fix(question, :rekey(color)) }
      @try_fix(question, :merge(into, pairing))
    }
  }
}

// The first four questions could all be merged, and are on a paper that has been taken. The fifth
// has another number of choices.
fn starting_board(count: ChoiceCount, scale: Scale) -> Model {
  var model = Model {}, rng = random.new(count)
  for style in [Style.pale, :pale, :deep, :pale] {
    model.add_question(Written { colors: shuffled_colors(count, edit rng), style }, :red)
  }

  model.set_paper(0, scale)
  model.sit(1, [:red, :red, :green, :blue])
  model.sit(1, [:green, :blue, :red, none])
  model.add_question(Written { colors: shuffled_colors(7 - count, edit rng), style: :pale }, :red)
  model.set_paper(5, :usual)
  model
}

// A list would often be too short to correct a question after a merge.
type Actions = [Action; 16]

test "the server agrees with a model that knows choices by their meaning" (
  count: ChoiceCount,
  scale: Scale,
  actions: Actions,
) {
  set_time_limit(5m)
  with_server(() => {
    var model = starting_board(count, scale)
    for action in actions { model.act(action) }
    model.expect_same_as_server()
  })
}

const chain_of_merges: List<Action> = [
  :fix(4, :rekey(:green)),
  :fix(3, :merge(4, :given)),
  :fix(5, :merge(1, :given)),
  :fix(3, :merge(1, :by_words)),
  :fix(2, :merge(1, :by_words)),
  :agree_and_merge(1, 3, :given),
  :set_paper(2, :thirds),
  :agree_and_merge(3, 4, :given),
  :sit(1, [:green, :blue, :blue, :blue, :gold]),
  :fix(4, :rekey(:blue)),
  :sit(0, [:green, :green, :green, :red, :pink]),
  :fix(4, :withdraw),
]

test "the server agrees with the model along a chain of merges" {
  with_server(() => {
    var model = starting_board(each(2..=5), each(Scale.all))
    for action in chain_of_merges { model.act(action) }
    expect model.survivor(2) == 4
    model.expect_same_as_server()
  })
}
