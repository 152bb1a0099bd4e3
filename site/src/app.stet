// The page: the cutaway, and beside it the desk where the innkeeper gives orders.
import widgets/dialog
import widgets/shortcuts { Command }
import widgets/tooltips
import ./panels/books { Books }
import ./panels/desk { Desk }
import ./panels/gauge { Gauge }
import ./panels/guide { Guide }
import ./panels/masthead { Masthead }
import ./panels/save_notice { SaveNotice }
import ./picture/cutaway { Cutaway }
import ./picture/presses
import ./picture/slate_key { SlateKey }
import ./picture/viewport { Viewport }
import ./session

type Reading = books | guide
type Shortcut = move_on | undo | open(Reading)

const commands: List<Command<Shortcut>> = [
  Command { id: :move_on, label: "On to the night, or the morning", keys: "n" },
  Command { id: :undo, label: "Undo an order", keys: "u" },
  Command { id: :open(:books), label: "Read the books", keys: "b" },
  Command { id: :open(:guide), label: "Read these rules", keys: "?" },
]

var reading: Reading? = none
var listener = shortcuts.Listener()

fn run(shortcut: Shortcut) {
  match shortcut {
    :move_on => session.move_on()
    :undo => session.undo()
    :open(chosen) => @reading = chosen
  }
}

fn hear(event: KeyEvent) {
  // A key that's held down would run through the years in seconds.
  if not event.repeat and @listener.press(event, commands) is some(shortcut) { run(shortcut) }
}

view Page() {
  <div class="game" on.keydown={hear(event)} on.mount={presses.watch()}>
    <Masthead on.books={@reading = :books} on.guide={@reading = :guide}/>
    <main>
      <div class="stage">
        <Viewport><Cutaway scene={session.scene}/></Viewport>
        <SlateKey/>
        <Gauge water={session.counted.water}/>
      </div>
      <div class="side"><SaveNotice/><Desk/></div>
    </main>
    match @reading {
      some(:books) => <Books books={session.books} on.close={@reading = none}/>
      some(:guide) => <Guide on.close={@reading = none}>
        <shortcuts.Sheet commands={commands}/>
      </Guide>
      none => {}
    }
    <dialog.ConfirmDialog/>
    <tooltips.Tooltips/>
  </div>
}
