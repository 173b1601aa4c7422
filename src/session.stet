// What one connection has agreed, and what each command does to that.
import ./layout { Layout }
import ./protocol { Command }

pub type Session { layout: Layout? = none }

pub type Reply = nothing | layout_set(Layout)

pub fn Session.new() -> Session { Session {} }

pub fn Session.apply(edit self, command: Command) -> Reply {
  match command {
    :blank => :nothing
    :set_layout(layout) => {
      @layout = layout
      :layout_set(layout)
    }
  }
}
