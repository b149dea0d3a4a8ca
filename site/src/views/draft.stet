// Paper is read far from the list of checks, so it has to say for itself that there's more to do.
import ../trip

pub view DraftLine() {
  <p>"Draft: the itinerary has {trip.trouble_count.with_noun("thing", "things")} to fix."</p>
}
