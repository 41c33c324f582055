// The keys for Undo and Redo, and the same two items in the browser's own menus.
//
// The browser's undo has one list for all of a page's fields, and knows of no other edit. So it
// must never run, and whatever answers a request prevents that. A request is heard in this order:
//
// 1. By the field that has the focus, in views/draft_input.stet. If it has typing to take back or
//    bring back, it does that, and the request goes no further.
// 2. By the page, here, which takes the design a step back or forward.
//
// A key never leaves a dialog, so there the page hears it first, on its way in. That's the same,
// as long as no dialog has a field.
import browser
import widgets/shortcuts { Keys }
import ./editor

pub table Request | keys: Keys {
  undo            | "mod+z"
  redo            | "mod+shift+z"
}

pub fn request_by_key(key: KeyEvent) -> Request? {
  pressed = try shortcuts.keys_of(key)
  Request.all.first_where(request => request.keys == pressed)
}

pub fn request_by_menu(input: InputEvent) -> Request? {
  match input.input_type {
    "historyUndo" => :undo
    "historyRedo" => :redo
    else => none
  }
}

// The page calls this for each key that reaches it, even one from a field.
pub fn press(key: KeyEvent) {
  request = request_by_key(key) else return
  key.prevent_default()
  answer(request)
}

// The page calls this once, to hear the browser's menus and the keys in a dialog.
pub fn listen(app: HTMLElement) {
  app.on_beforeinput(input => {
    request = request_by_menu(input) else return
    input.prevent_default()
    answer(request)
  })

  app.on_keydown(key => {
    if key.target?.as<Element>()?.closest("dialog") is none { return }
    request = request_by_key(key_event_of(key)) else return
    key.prevent_default()
    answer(request)
  }, capture: true)
}

fn answer(request: Request) {
  match request {
    :undo => editor.step_back()
    :redo => editor.step_forward()
  }
}

fn key_event_of(key: KeyboardEvent) -> KeyEvent {
  KeyEvent {
    key: key.key,
    code: key.code,
    ctrl: key.ctrl_key,
    meta: key.meta_key,
    shift: key.shift_key,
    alt: key.alt_key,
  }
}
