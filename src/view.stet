// Connects the app to the terminal's keys and cells.
import colors { ColorSupport }
import extra/term_ui as ui
import ./app { App }
import ./flying
import ./sheet

// This runs again after every key or timer, so it changes the app only inside a handler.
pub fn show(edit app: App, palette: ColorSupport) {
  ui.with_size((columns, rows) => {
    if columns < sheet.columns or rows < sheet.rows {
      // The game gets no keys and no time, since the gardener couldn't see what they did.
      ui.text(
        "The garden needs a window of {sheet.columns} columns by {sheet.rows} rows. Ctrl-C quits."
      )
    } else {
      play(edit app, palette)
    }
  })
}

fn play(edit app: App, palette: ColorSupport) {
  ui.intercept_keys(event => {
    :key(key, mods) = event else return false
    if mods is not :plain {
      app.press_modified()
      return false  // Ctrl-C, Ctrl-Z and Ctrl-L still do what they always do.
    }

    app.press(key)
    if app.has_quit { ui.quit() }
    true
  })

  if app.is_animating() and ui.every("flight", flying.tick_length) { app.tick() }

  ui.canvas((edit frame) => app.draw(palette).show(edit frame))
}
