// Sends a duet to a friend. The whole duet is in the link, so no server is needed.
import browser
import router
import ./duet { Duet }
import ./session

pub view ShareButton(performance: Duet) {
  var is_copied = false

  // If the browser won't copy the link, it's shown to be copied by hand.
  var shown_link: Text? = none

  if not performance.fits_in_link() {
    <button disabled>"Too long for a link"</button>
    return
  }

  <button
    on.click={
      link = "{window.location.origin}{window.location.pathname}?duet={performance.write()}"
      @is_copied = await Clipboard.write(link)
      @shown_link = if @is_copied { none } else { link }
    }
  >
    if @is_copied { "Link copied" } else { "Copy a link" }
  </button>
  if @shown_link is some(link) {
    <input aria-label="Link to this duet" readonly value={link}/>
  }
}

// This draws nothing unless the page was opened from such a link.
pub view Invitation() {
  if router.query("duet") is some(text) {
    if duet.parse(text) is some(performance) {
      <button on.click={session.listen_to(performance)}>"Hear the duet you were sent"</button>
    } else {
      <p class="alert warning">"The duet in this link is damaged, but you can play your own."</p>
    }
  }
}
