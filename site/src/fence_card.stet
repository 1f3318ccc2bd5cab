// The street's messages.
import avatar { Avatar }
import icons { Icon }
import widgets/relative_time { RelativeTime }
import ../../src/fence { Message }
import ./byline { Byline }

pub view FenceCard(street_id: Text, messages: List<Message>) {
  <div class="card stack fence">
    <h2>"Over the fence"</h2>
    <form
      class="row"
      on.submit={
        await Server.fence.say(street_id, form)
        form.reset()
      }
    >
      <div>
        <input
          name="text"
          aria-label="Message"
          placeholder="Say something to the street"
          required
          autocomplete="off"
        />
      </div>
      <button>"Send"</button>
    </form>
    if messages.is_empty() {
      <p class="muted">"It's quiet out here. Share a hunch, or agree on a time for the reveal."</p>
    } else {
      <ul class="list" tabindex="0" aria-label="Messages">
        for message in messages { <MessageRow street_id={street_id} message={message}/> }
      </ul>
    }
  </div>
}

view MessageRow(street_id: Text, message: Message) {
  <li>
    <Avatar name={message.author.name}/>
    <div>
      <p class="said">{message.text}</p>
      <small>
        <Byline author={message.author}/>
        " · "
        if message.is_plan { "proposed a plan · " }
        <RelativeTime at={message.sent} is_past={true}/>
      </small>
    </div>
    if message.may_remove {
      <button
        class="ghost icon small"
        aria-label="Remove “{message.text}”"
        on.click={await Server.fence.remove(street_id, message.id)}
      >
        <Icon name={icons.x}/>
      </button>
    }
  </li>
}
