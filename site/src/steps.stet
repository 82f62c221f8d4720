// The buttons that move a file. The server says which of them the reader gets.
import calls
import calls { Seen }
import icons { Icon }
import widgets/dialog
import widgets/toasts
import ../../src/access { Step }
import ../../src/moves { Sighting }
import ../../src/summary { Summary }
import ./send_dialog { SendDialog, Sending }

pub table label(step: Step) -> Str {
  :send      => "Send"
  :receive   => "Receive"
  :take_back => "Take back"
  :close     => "Close"
  :reopen    => "Reopen"
  :recover   => "Recover"
  :take_over => "Take over"
}

table icon(step: Step) -> icons.Drawing {
  :send      => icons.send
  :receive   => icons.inbox
  :take_back => icons.undo_2
  :close     => icons.archive
  :reopen    => icons.folder_open
  :recover   => icons.life_buoy
  :take_over => icons.handshake
}

// A step that has a warning is confirmed first.
table warning(step: Step) -> Str? {
  :send or :receive or :take_over => none
  :take_back                      => "Do this only if you have the paper file. It will count as never having left, so the days since you sent it will be yours."
  :close                          => "Its age stops today, and it leaves your tray."
  :reopen                         => "It comes to your desk. Its age goes on from where it stopped, and the days that it lay closed count for nobody."
  :recover                        => "Do this only if you have the paper file. It comes to your desk, and its history will say that you recovered it."
}

pub view StepButtons(file: Summary, is_prominent: Bool = false) {
  live decision = calls.deciding_on(file.sighting)
  live number = file.cover.number
  var is_sending = false

  <div class="row steps">
    for step in file.steps {
      <button
        class.primary={is_prominent and step is :send | :receive | :take_over}
        aria-label="{label(step)} {@number}"
        on.click={
          if step is :send {
            @is_sending = true
          } else if await is_confirmed(step, @number) {
            await take_step(step, @number, @decision.seen)
          }
        }
      >
        <Icon name={icon(step)}/>
        {label(step)}
      </button>
    }
  </div>
  if @is_sending {
    <SendDialog
      key={file.id}
      what={@number}
      detail={file.cover.subject}
      button="Send file"
      on.send={await send(@number, @decision.seen, value)}
      on.close={@is_sending = false}
    />
  }
}

fn send(number: Text, seen: Seen<Sighting>, sending: Sending) {
  await Server.moves.send(seen, sending.to else "", sending.purpose, sending.note)
  toasts.show("{number} is on its way.", kind: :success)
}

fn is_confirmed(step: Step, number: Text) -> Bool {
  detail = warning(step) else return true
  await dialog.confirm("{label(step)} {number}?", detail: detail, accept: label(step))
}

fn take_step(step: Step, number: Text, seen: Seen<Sighting>) {
  match step {
    :send => panic("sending has a dialog of its own")
    :receive => await Server.moves.receive(seen)
    :take_back => await Server.moves.take_back(seen)
    :close => await Server.moves.close(seen)
    :reopen => await Server.moves.reopen(seen)
    :recover => await Server.moves.recover(seen)
    :take_over => await Server.moves.take_over(seen)
  }

  toasts.show(
    "{number} is {if step is :close { "closed" } else { "on your desk" }}.",
    kind: :success,
  )
}
