// When a page loses what was typed in a field, Stet quotes it in a notice. This withholds those
// notices for a student's lists, since the classmate whom they name may be in the next seat.
import notices { Notice, Notices }
import router
import widgets/toasts

// The address of the private form, until something is typed at another. A notice doesn't say which
// form it's from, and can come after the address has changed.
var private_address: List<Text>? = none

// Draw this in a form whose text mustn't be quoted.
pub view PrivateTyping() {
  task mark { @private_address = router.segments() }
}

// This goes around every screen, since a notice comes when its form has gone.
pub view WithholdQuotes(children: view(), ...div) {
  <div on.input={if @private_address != router.segments() { @private_address = none }} ...>
    children()
  </div>

  // Stet shows a notice in its usual way if nothing is drawn for it here.
  <Notices status class="sr-only">
    view show(notice) {
      if @private_address is not none and not notice.quote.is_empty() {
        <Withheld notice={notice}/>
      }
    }
  </Notices>
}

// Takes a notice that has a quote, and dismisses it unread.
view Withheld(notice: Notice) {
  task dismiss {
    notice.choose(:dismiss)

    // If the form has gone, the screen already says why.
    if notice.kind is not :text_removed {
      toasts.show("Some of what you typed wasn't saved.", kind: :warning)
    }
  }

  // Stet takes a notice for which no text is drawn to be unhandled, and shows it itself, quote and
  // all. Any text prevents that, so this is kept from both the eye and a screen reader.
  <span aria-hidden="true">"Not saved"</span>
}
