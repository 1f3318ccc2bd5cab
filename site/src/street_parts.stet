// Small parts that a street's screens share.
import browser
import icons { Icon }
import widgets/toasts

// An invitation, to copy and send to someone.
pub view InvitationLink(label: Str, hint: Str, code: Str) {
  var origin = ""
  live link = "{@origin}/join/{code}"

  // The server draws this view too, and has no window to ask.
  task find_origin { @origin = window.origin }

  <div class="row invitation-link">
    <label>{label} <input value={@link} readonly data-never-store=""/></label>
    <button
      aria-label="Copy {label}"
      on.click={
        if await Clipboard.write(@link) {
          toasts.show("The link is copied.", kind: :success)
        } else {
          toasts.show(
            "This browser wouldn't copy it. Select the link and copy it yourself.",
            kind: :warning,
          )
        }
      }
    >
      <Icon name={icons.copy_icon}/>
      "Copy"
    </button>
    <small class="muted">{hint}</small>
  </div>
}
