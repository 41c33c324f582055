// The style rules and their markup, to copy or download.
import browser
import icons { Icon }
import extra/code_view { Code }
import widgets/tabs { Tabs }
import ../rules/code
import ../rules/sheet { Sheet }
import ../state/editor

table Part   | label: Str   | file_name: Str {
  styles     | "CSS"        | "layout.css"
  markup     | "HTML"       | "regions.html"
  whole_page | "Whole page" | "layout.html"
}

fn Part.text(self, sheet: Sheet) -> Text {
  match self {
    :styles => code.css(sheet, :window)
    :markup => code.markup(sheet)
    :whole_page => code.whole_page(sheet)
  }
}

var part = Part.styles

fn download() {
  Files.download(File([@part.text(editor.styles else return)], @part.file_name))
}

pub view Output() {
  <section class="panel output" aria-label="Code">
    <header>
      <Tabs id="code" aria-label="Code" items={Part.all} selected={@part} on.select={@part = value}>
        view label(choice) { {choice.label} }
      </Tabs>
      <button class="primary small end" disabled={editor.styles is none} on.click={download()}>
        <Icon name={icons.download}/>"Download"
      </button>
    </header>
    <tabs.Panel id="code" class="listing">
      if editor.styles is some(sheet) {
        <Listing sheet={sheet}/>
      } else {
        <p class="alert danger">
          "There are no style rules until every misshapen region is repaired."
        </p>
      }
    </tabs.Panel>
  </section>
}

// The CSS opens at the layout that's being painted, so that each stroke can be seen to change it.
view Listing(sheet: Sheet) {
  live marked: (Int, Int)? = if @part is :styles {
    code.lines_of_block(sheet, editor.index)
  } else {
    none
  }

  task follow_layout {
    restart on @marked

    (first, _) = @marked else return
    Window.scroll_to_row("listing", "{first}", 0.0)
  }

  <Code id="listing" text={@part.text(sheet)} title={@part.file_name} marked={@marked}/>
}
