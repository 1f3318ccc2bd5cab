// Says who wrote something. Names may repeat, so it has their household too.
import ../../src/fence { Author }

// The marks are badges, so that nobody can pass for the organizer by their choice of name.
pub view Byline(author: Author) {
  <span class="byline">
    <bdi>{author.name}</bdi>
    if author.household is some(household) { " · " <bdi>{household}</bdi> }
    if author.is_organizer {
      " " <span class="badge primary">"Organizer"</span>
    } else if author.household is none {
      " " <span class="badge">"Moved out"</span>
    }
  </span>
}
