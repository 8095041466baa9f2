// Presses keys and reads the screen, with no terminal.
import extra/term_ui as ui
import extra/tui { Frame, Style }
import ./app { App, Saver }
import ./design { Design }
import ./view
import ./wording

pub const up = "\x1b[A"
pub const down = "\x1b[B"
pub const right = "\x1b[C"
pub const left = "\x1b[D"
pub const home = "\x1b[H"
pub const end = "\x1b[F"
pub const page_up = "\x1b[5~"
pub const page_down = "\x1b[6~"
pub const backspace = "\x7f"
pub const escape = "\x1b"

// A terminal sends Alt and a key as Esc and that key together.
pub fn alt(key: Str) -> Text { "{escape}{key}" }

pub type Learner { pub app: App, pub session: ui.Session, pub frame: Frame }

pub fn Learner.new(take design: Design = Design.example(), size: (Int, Int) = (80, 24)) -> Learner {
  var learner = Learner {
    app: App(design, "d.json"),
    session: ui.Session.new(size),
    frame: Frame.new(size),
  }

  learner.press("")
  learner
}

pub fn Learner.press(edit self, keys: Str) {
  @press_with(keys, (_, _) => :failed("there's no disk"))
}

pub fn Learner.press_with(edit self, keys: Str, save: Saver) {
  @session.send_keys(keys, uses_alt: view.options.uses_alt)
  @frame =
    @session.render((edit provider) => with ui.View = edit provider { view.show(edit @app, save) })
}

// Whether the text is on the screen, where a run of spaces counts as one.
pub fn Learner.sees(self, text: Str) -> Bool {
  @frame.text().words().list().join(" ").contains(text)
}

// Returns the words that are drawn in such a style, for each line of the panel that has any.
pub fn Learner.marked_in(self, title: Str, has_style: fn(Style) -> Bool) -> List<Text> {
  lines = @frame.runs()
  first = lines.find_where(runs => text_of(runs).starts_with("╭ {title}"))
    else panic("there's no panel {title}")

  var found = List<Text>()
  for runs in lines[first + 1..] {
    if text_of(runs).starts_with("╰") { break }
    text = runs.map(run => if has_style(run.style) { run.text } else { " " }).join("")
    words = text.replace("│", " ").words().list()
    if not words.is_empty() { found.push(words.join(" ")) }
  }

  found
}

pub fn Learner.lines_in(self, title: Str) -> List<Text> { @marked_in(title, _ => true) }

fn text_of(runs: [tui.Run]) -> Text { runs.map(run => run.text).join("") }

// Goes from the sample to the list of rules, presses Enter on this one, and goes back.
pub fn Learner.toggle_rule(edit self, rule: Str) {
  names = @app.design().names
  at = @app.review().findings.find_where(it => wording.rule(it.rule, names) == rule)
  @press("\t{home}{down.repeat(at else panic("{rule} isn't listed"))}\r\t")
}
