// Runs generated histories on the server and on a plain model. The model knows a choice only by its
// meaning, which is a color, so it has none of the server's numbers, shuffles or pairings.
import json { Json }
import keys
import random
import server/scenarios
import ./board { chief, expect_conflict, new_passage, passage_body, report_lines, with_server }

with scenarios, Keys, keys.KeyChecks = board.fake_keys()

type Color = red | green | blue | gold | pink
type ChoiceCount = Int where 2 <= it <= 5
type PassageNumber = Int where 1 <= it <= 3

// It wraps around, if the bank has fewer.
type QuestionNumber = Int where 1 <= it <= 8

// Two questions have the same words for a color only if they're in the same style.
type Style = pale | deep | dull

// A question as its author wrote it.
data Written { colors: List<Color>, style: Style, passage: PassageNumber? = none }

fn Written.words(self, color: Color) -> Text { "{@style.name} {color.name}" }
fn Written.number_of(self, color: Color) -> Int { position(@colors, color) + 1 }

fn Written.body(self, answer: Color) -> Text {
  json.object()
    .put("stem", "Which is {@style.name}?")
    .put("choices", @colors.map(color => @words(color)))
    .put("key", @number_of(answer))
    .put("passage_id", @passage)
    .finish()
}

fn position(colors: [Color], color: Color) -> Int { colors.find(color) else panic("it has each") }

// A question has the first few colors, so this turns any color into one of its own.
fn among(colors: [Color], color: Color) -> Color { Color.all[Int(color) % colors.size] }

fn shuffled_colors(count: Int, edit rng: random.Rng) -> List<Color> {
  var colors = List.filled_by(count, at => Color.all[at])
  rng.shuffle(edit colors)
  colors
}

data Band is Json { grade: Text, percent: Int }

// `thirds` is out of order, and has a boundary on each side of 1 in 3 and of 2 in 3.
type Scale = usual | thirds | extremes | single

fn Scale.bands(self) -> List<Band> {
  percents: List<Int> = match self {
    :usual => [75, 50, 0]
    :thirds => [34, 0, 67, 33, 66]
    :extremes => [0, 1, 100]
    :single => [0]
  }

  percents.map(percent => Band { grade: "G{percent}", percent })
}

data Asked { question: Int, printed: List<Color> }

// `told` has each grade that has been published for them.
data Sitter {
  script: Int,
  name: Text,
  picked: List<Color?>,
  history: List<Text>,
  told: List<Text> = [],
}

fn grade_in(mark: Str) -> Text {
  mark.words().get(1) else panic("a mark has a grade, or none")
}

fn height(grade: Str) -> Int {
  if grade == "none" { -1 } else { grade[1..].to_int() else panic("a grade names its percent") }
}

fn Sitter.current(self) -> Text {
  @history.last() else panic("a script is marked as it's loaded")
}

// It goes by the best grade that they were ever told, where the server goes by the last.
fn Sitter.protected(self, mark: Str) -> Text {
  best = @told.max_by(grade => height(grade)) else return mark
  earned = grade_in(mark)
  if height(best) > height(earned) { "{mark.cut(' ').0} {best} ({earned})" } else { mark }
}

data Exam {
  asked: List<Asked>,
  scale: Scale,
  is_taken: Bool = false,
  is_open: Bool = false,
  sitters: List<Sitter> = [],
}

// `answers` has the questions that are still in the bank.
data Model {
  questions: List<Written> = [],
  answers: Map<Int, Color> = Map(),
  merged_into: Map<Int, Int> = Map(),
  exams: List<Exam> = [],
  scripts: Int = 0,
  passages: List<Text> = [],
  corrected: Set<Int> = Set(),
  reports: List<Text> = [],
  publications: List<Text> = [],
  editions: Map<List<(Int, Text)>, Text> = Map(),
}

fn Model.wrapped(self, number: Int) -> Int { (number - 1) % @questions.size + 1 }
fn Model.written(self, question: Int) -> Written { @questions[question - 1] }

fn Model.survivor(self, question: Int) -> Int {
  @survivor(@merged_into.get(question) else return question)
}

fn Model.mark(self, exam: Exam, picked: [Color?]) -> Text {
  var right = 0, counted = 0
  for at, each in exam.asked {
    answer = @answers.get(@survivor(each.question)) else continue
    counted += 1
    if picked[at] == answer { right += 1 }
  }

  if counted == 0 { return "0/0 none" }
  var percent = 100 * right / counted
  bands = exam.scale.bands()
  while not bands.any(band => band.percent == percent) { percent -= 1 }
  "{right}/{counted} G{percent}"
}

fn Model.add_question(edit self, written: Written, answer: Color) {
  @questions.push(written)
  @answers[@questions.size] = answer
  expect chief().post("/questions", written.body(answer)).int_at("id") == @questions.size
}

fn Exam.asks(self, question: Int) -> Bool { @asked.any(each => each.question == question) }

// If the edit is refused, the author writes it as a new question.
fn Model.edit_question(edit self, question: Int, new: Written, answer: Color) {
  was = @written(question)
  is_refused = @corrected.has(question)
    or @exams.any(
      exam => exam.asks(question) and (exam.is_taken or new.colors.size != was.colors.size)
    )
  status = chief().put("/questions/{question}", new.body(answer)).status()
  expect status == if is_refused { 409 } else { 200 }
  if is_refused { return @add_question(new, answer) }

  @questions[question - 1] = new
  @answers[question] = answer
  for edit exam in @exams {
    for edit each in exam.asked {
      if each.question != question { continue }
      each.printed = each.printed.map(color => new.colors[position(was.colors, color)])
    }
  }
}

// In the order that they're first needed.
fn Model.passages_on(self, exam: Exam) -> List<Int> {
  var needed = List<Int>()
  for each in exam.asked {
    needed.push_unique(@written(each.question).passage else continue)
  }

  needed
}

fn Model.edit_passage(edit self, passage: Int) {
  text = "{@passages[passage - 1]} and more"
  is_refused = @exams.any(exam => exam.is_taken and @passages_on(exam).has(passage))
    or @merged_into.any((_, survivor) => @written(survivor).passage == passage)
  status = chief().put("/passages/{passage}", passage_body(text)).status()
  expect status == if is_refused { 409 } else { 200 }
  if not is_refused { @passages[passage - 1] = text }
}

// The seed shuffles the questions and their choices. If it's odd, one question is left out.
fn Model.draft_paper(self, seed: u8, scale: Scale) -> Exam? {
  var rng = random.new(seed), asked = List<Asked>()
  for question, _ in @answers {
    asked.push(Asked {
      question,
      printed: shuffled_colors(@written(question).colors.size, edit rng),
    })
  }

  rng.shuffle(edit asked)
  if seed % 2 == 1 { _ = asked.pop() }
  if asked.is_empty() { none } else { Exam { asked, scale } }
}

fn Model.paper_body(self, exam: Exam) -> Text {
  items = exam.asked.map(each => {
    (each.question, each.printed.map(color => @written(each.question).number_of(color)))
  })

  board.paper_body(items, json.encode(exam.scale.bands()))
}

fn Model.set_paper(edit self, seed: u8, scale: Scale) {
  exam = @draft_paper(seed, scale) else return
  expect chief().post("/papers", @paper_body(exam)).int_at("paper.id") == @exams.size + 1
  @exams.push(exam)
}

fn Model.edit_paper(edit self, paper: Int, seed: u8, scale: Scale) {
  exam = @draft_paper(seed, scale) else return
  is_refused = @exams[paper - 1].is_taken
  status = chief().put("/papers/{paper}", @paper_body(exam)).status()
  expect status == if is_refused { 409 } else { 200 }
  if not is_refused { @exams[paper - 1] = exam }
}

fn Model.take_paper(edit self, paper: Int) {
  edit exam = @exams[paper - 1]
  if exam.is_taken or exam.asked.is_empty() { return }
  board.take_paper(paper)
  exam.is_taken = true
}

fn Model.open(edit self, paper: Int) {
  edit exam = @exams[paper - 1]
  expect board.open(paper).status() == if exam.is_taken and not exam.is_open { 204 } else { 409 }
  exam.is_open = exam.is_taken
}

// The paper is taken and opened first, if it hasn't been.
fn Model.sit(edit self, paper: Int, colors: [Color?]) {
  @take_paper(paper)
  @open(paper)
  exam = copy @exams[paper - 1]
  if not exam.is_open { return }

  picked = List.filled_by(
    exam.asked.size,
    at => colors[at % colors.size].map(color => among(exam.asked[at].printed, color)),
  )
  var letters = ""
  for at, each in exam.asked {
    letters.push(
      if picked[at] is some(color) { "ABCDE"[position(each.printed, color)] } else { '-' }
    )
  }

  @scripts += 1
  expect board.load(paper, ["c{@scripts} {letters}"]).int_at("scripts.0.id") == @scripts
  sitter = Sitter { script: @scripts, name: "c{@scripts}", picked, history: [@mark(exam, picked)] }
  @exams[paper - 1].sitters.push(sitter)
}

type Pairing = given | by_words
type Fix = rekey(Color) | withdraw | merge(QuestionNumber, Pairing)

fn Model.allows(self, question: Int, fix: Fix) -> Bool {
  answer = @answers.get(question) else return false
  match fix {
    :rekey(color) => color != answer
    :withdraw => true
    :merge(into, pairing) => into != question
      and @answers.get(into) == answer
      and @written(into).colors.size == @written(question).colors.size
      and (pairing is :given or @written(into).style == @written(question).style)
  }
}

// Returns the impact report.
fn Model.correct(edit self, question: Int, fix: Fix) -> List<Text> {
  before = copy self
  @corrected.add(question)
  match fix {
    :rekey(color) => @answers[question] = color
    :withdraw => _ = @answers.swap_remove(question)
    :merge(into, _) => {
      _ = @answers.swap_remove(question)
      @merged_into[question] = into
      @corrected.add(into)
    }
  }

  var report = List<Text>()
  for at, exam in before.exams {
    var numbers = List<Int>()
    for index, each in exam.asked {
      if before.survivor(each.question) == question { numbers.push(index + 1) }
    }

    if numbers.is_empty() { continue }
    effect = if exam.is_taken { "rescored" } else { @exams[at].repair(numbers[0] - 1, fix) }
    var moves = List<Text>(), held = 0
    for index, sitter in exam.sitters {
      (was, now) = (sitter.current(), sitter.protected(@mark(exam, sitter.picked)))
      @exams[at].sitters[index].history.push(now)
      if now.has('(') { held += 1 }
      if grade_in(was) != grade_in(now) { moves.push("{sitter.name} {was} -> {now}") }
    }

    is_published = exam.sitters.any(sitter => not sitter.told.is_empty())
    holding: Text = if is_published { ", {held} held" } else { "" }
    report.push("paper {at + 1} {effect} {numbers} of {exam.sitters.size}{holding}")
    report.append(moves)
  }

  report
}

fn Exam.repair(edit self, at: Int, fix: Fix) -> Text {
  if fix is :rekey(_) { return "rekeyed" }
  if fix is :merge(into, _) and not @asked.any(each => each.question == into) {
    @asked[at].question = into
    return "question_replaced"
  }

  _ = @asked.remove(at)
  "question_removed"
}

fn Model.try_fix(edit self, number: QuestionNumber, wanted: Fix) {
  question = @wrapped(number)
  written = @written(question)
  fix: Fix = match wanted {
    :rekey(color) => :rekey(among(written.colors, color))
    :withdraw => :withdraw
    :merge(into, pairing) => :merge(@wrapped(into), pairing)
  }

  body = match fix {
    :rekey(color) => board.rekey(question, written.number_of(color))
    :withdraw => board.withdraw(question)
    :merge(into, :by_words) => board.merge(question, into)
    :merge(into, :given) => {
      partners = written.colors.filter_map(color => @written(into).colors.find(color))
      board.merge(question, into, partners.map(at => at + 1))
    }
  }

  (preview, made) = board.preview_and_apply(body)
  if not @allows(question, fix) {
    is_own = fix is :merge(into, _) and into == question and @answers.has(question)
    expect made.status() == if is_own { 400 } else { 409 }
    expect preview.body == made.body
    return
  }

  expect report_lines(made) == @correct(question, fix)
  expect preview.json_at("papers") == made.json_at("papers")
  expect chief().get("/corrections/{made.int_at("correction.id")}").body == made.body
  @reports.push(made.body)
}

// Each result is a script's id and its line.
fn Exam.pending(self) -> List<(Int, Text)> {
  var lines = List<(Int, Text)>()
  for sitter in @sitters {
    (told, grade) = (sitter.told.last() else "none", grade_in(sitter.current()))
    if grade != "none" and grade != told {
      lines.push((sitter.script, "{sitter.name} {told} -> {grade}"))
    }
  }

  lines
}

// Two lists have to have the same edition exactly if they have the same results.
fn Model.read_pending(edit self, paper: Int) -> Text {
  (reply, lines) = (chief().get("/papers/{paper}/pending"), @exams[paper - 1].pending())
  expect board.result_lines(reply) == lines.map(line => line.1)
  edition = reply.text_at("results_edition")
  for seen, its_edition in @editions { expect (seen == lines) == (its_edition == edition) }
  @editions[lines] = edition
  edition
}

// `confirmed` may have been read some steps ago.
fn Model.publish(edit self, paper: Int, confirmed: Str) {
  is_stale = confirmed != @read_pending(paper)
  (made, lines) = (board.publish_with(paper, confirmed), @exams[paper - 1].pending())
  if is_stale or lines.is_empty() {
    expect made.text_at("code") == if is_stale { "stale_results" } else { "nothing_to_publish" }
    return
  }

  expect made.status() == 201 and board.result_lines(made) == lines.map(line => line.1)
  @publications.push(made.body)
  for edit sitter in @exams[paper - 1].sitters {
    grade = grade_in(sitter.current())
    if grade != "none" { sitter.told.push(grade) }
  }
}

// No script is loaded under the last two, and the first two start on paper 1.
const names: [Str] = ["c1", "c2", "Sam", "Pat"]

// Both numbers wrap around.
fn Model.rename(edit self, paper: Int, sitter: u8, name_number: u8) {
  edit sitters = @exams[paper - 1].sitters
  (at, name) = (Int(sitter) % sitters.size, names[Int(name_number) % names.size])
  script = sitters[at].script
  reply = board.rename(script, name)
  if sitters.any(other => other.script != script and other.name == name) {
    expect_conflict(reply, "already_loaded")
  } else {
    expect reply.status() == 200 and reply.body == chief().get("/scripts/{script}").body
    sitters[at].name = name
  }
}

fn Model.expect_same_as_server(self) {
  for at, made in @publications { expect chief().get("/publications/{at + 1}").body == made }
  for at, report in @reports { expect chief().get("/corrections/{at + 1}").body == report }

  scorer = board.hire("sam", :scorer)
  for at, exam in @exams {
    expect scorer.get("/papers/{at + 1}").status() == if exam.is_open { 200 } else { 404 }

    (printed, keys) = (chief().get("/papers/{at + 1}"), board.key_letters(at + 1))
    expect printed.int_at("booklet.passages.size") == @passages_on(exam).size
    for index, passage in @passages_on(exam) {
      expect printed.text_at("booklet.passages.{index}.text") == @passages[passage - 1]
    }

    expect printed.int_at("booklet.questions.size") == exam.asked.size
    for index, each in exam.asked {
      path = "booklet.questions.{index}"
      expect printed.int_at("{path}.number") == index + 1
      for place, color in each.printed {
        expect printed.text_at("{path}.choices.{place}.text")
          == @written(each.question).words(color)
      }

      answer = @answers.get(@survivor(each.question)) else continue
      expect keys[index] == "ABCDE"[position(each.printed, answer)]
    }

    for sitter in exam.sitters {
      expect board.history(sitter.script) == sitter.history
      script = chief().get("/scripts/{sitter.script}")
      expect script.text_at("candidate") == sitter.name
      expect script.json_at("published_grade") == json.encode(sitter.told.last())
      for index, picked in sitter.picked {
        if picked is some(color) {
          expect script.text_at("answers.{index}.picked.text")
            == @written(exam.asked[index].question).words(color)
        } else {
          expect script.json_at("answers.{index}.picked") == "null"
        }
      }
    }
  }
}

// `agree_and_merge` corrects the duplicate's key first, since few merges would succeed by chance.
type Action =
  | set_paper(u8, Scale)
  | take_paper(u8)
  | sit(u8, [Color?; 5])
  | fix(QuestionNumber, Fix)
  | agree_and_merge(QuestionNumber, QuestionNumber, Pairing)

fn Model.act(edit self, action: Action) {
  match action {
    :set_paper(seed, scale) => @set_paper(seed, scale)
    :take_paper(paper) => @take_paper(Int(paper) % @exams.size + 1)
    :sit(paper, colors) => @sit(Int(paper) % @exams.size + 1, colors)
    :fix(question, fix) => @try_fix(question, fix)
    :agree_and_merge(question, into, pairing) => {
      if @answers.get(@wrapped(into)) is some(color) { @try_fix(question, :rekey(color)) }
      @try_fix(question, :merge(into, pairing))
    }
  }
}

data Rewrite { seed: u8, style: Style, passage: PassageNumber?, new_count: ChoiceCount? }

type Edit =
  | question(QuestionNumber, Rewrite)
  | newest_question(Rewrite)
  | passage(PassageNumber)
  | paper(u8, u8, Scale)

fn Model.rewrite(edit self, question: Int, rewrite: Rewrite) {
  var rng = random.new(rewrite.seed)
  colors = shuffled_colors(rewrite.new_count else @written(question).colors.size, edit rng)
  answer = colors[rng.below(colors.size)]
  @edit_question(
    question,
    Written { colors, style: rewrite.style, passage: rewrite.passage },
    answer,
  )
}

// Most questions are soon locked, and the newest is the likeliest not to be.
fn Model.try_edit(edit self, wanted: Edit) {
  match wanted {
    :question(number, rewrite) => @rewrite(@wrapped(number), rewrite)
    :newest_question(rewrite) => @rewrite(@questions.size, rewrite)
    :passage(passage) => @edit_passage(passage)
    :paper(paper, seed, scale) => @edit_paper(Int(paper) % @exams.size + 1, seed, scale)
  }
}

// The first four questions could all be merged, and are on a paper that has been taken. The fifth
// has another number of choices.
fn starting_board(count: ChoiceCount, scale: Scale) -> Model {
  var model = Model {}, rng = random.new(count)
  for passage in 1..=3 {
    model.passages.push("Passage {passage}")
    expect new_passage("Passage {passage}") == passage
  }

  firsts: List<(Style, PassageNumber?)> = [(:pale, 1), (:pale, none), (:deep, 1), (:pale, none)]
  for (style, passage) in firsts {
    model.add_question(Written { colors: shuffled_colors(count, edit rng), style, passage }, :red)
  }

  model.set_paper(0, scale)
  model.sit(1, [:red, :red, :green, :blue])
  model.sit(1, [:green, :blue, :red, none])
  colors = shuffled_colors(7 - count, edit rng)
  model.add_question(Written { colors, style: :pale, passage: 2 }, :red)
  model.set_paper(5, :usual)
  model
}

// A list would often be too short to correct a question after a merge.
type Actions = [Action; 16]

test "the server agrees with a model that knows choices by their meaning" (
  count: ChoiceCount,
  scale: Scale,
  actions: Actions,
) {
  set_time_limit(5m)
  with_server(() => {
    var model = starting_board(count, scale)
    for action in actions { model.act(action) }
    model.expect_same_as_server()
  })
}

test "the server agrees with the model while authors edit between corrections" (
  count: ChoiceCount,
  scale: Scale,
  steps: [(Edit, Action); 16],
) {
  set_time_limit(5m)
  with_server(() => {
    var model = starting_board(count, scale)
    for (authors_edit, action) in steps {
      model.try_edit(authors_edit)
      model.act(action)
    }

    model.expect_same_as_server()
  })
}

type Publishing = not_yet | as_read_before | as_read_after

// The paper's list is read both before and after the step. The number wraps around the open papers.
fn Model.publish_around(edit self, number: u8, publishing: Publishing, step: fn(edit Model, Int)) {
  open = List.filled_by(@exams.size, at => at + 1).filter(paper => @exams[paper - 1].is_open)
  paper = open[Int(number) % open.size]
  before = @read_pending(paper)
  step(edit self, paper)
  after = @read_pending(paper)
  match publishing {
    :not_yet => {}
    :as_read_before => @publish(paper, before)
    :as_read_after => @publish(paper, after)
  }
}

test "the server agrees with the model while results are published between corrections" (
  count: ChoiceCount,
  scale: Scale,
  steps: [(Action, u8, Publishing); 16],
) {
  set_time_limit(5m)
  with_server(() => {
    var model = starting_board(count, scale)
    model.publish(1, model.read_pending(1))
    for (action, number, publishing) in steps {
      model.publish_around(number, publishing, (same, _) => same.act(action))
    }

    model.expect_same_as_server()
  })
}

test "the server agrees with the model while scripts are renamed between publications" (
  count: ChoiceCount,
  scale: Scale,
  steps: [(Action, u8, u8, u8, Publishing); 16],
) {
  set_time_limit(5m)
  with_server(() => {
    var model = starting_board(count, scale)
    for (action, number, sitter, name, publishing) in steps {
      model.act(action)
      model.publish_around(number, publishing, (same, paper) => same.rename(paper, sitter, name))
    }

    model.expect_same_as_server()
  })
}

test "the server agrees with the model about which passages a merge locks" {
  with_server(() => {
    var model = starting_board(2, :usual)
    for passage in [2, 3] {
      model.add_question(Written { colors: [:red, :green], style: :deep, passage }, :red)
    }

    model.try_fix(each(1, 6, 7), :merge(each(1, 6, 7), :given))
    for passage in 1..=3 { model.edit_passage(passage) }
    model.expect_same_as_server()
  })
}

const chain_of_merges: List<Action> = [
  :fix(4, :rekey(:green)),
  :fix(3, :merge(4, :given)),
  :fix(5, :merge(1, :given)),
  :fix(3, :merge(1, :by_words)),
  :fix(2, :merge(1, :by_words)),
  :agree_and_merge(1, 3, :given),
  :set_paper(2, :thirds),
  :agree_and_merge(3, 4, :given),
  :sit(1, [:green, :blue, :blue, :blue, :gold]),
  :fix(4, :rekey(:blue)),
  :sit(0, [:green, :green, :green, :red, :pink]),
  :fix(4, :withdraw),
]

test "the server agrees with the model along a chain of merges" {
  with_server(() => {
    var model = starting_board(each(2..=5), each(Scale.all))
    for action in chain_of_merges { model.act(action) }
    expect model.survivor(2) == 4
    model.expect_same_as_server()
  })
}
