// Every screw from the box, grouped by where it is.
import ../drawing/room { Screw }
import ../rules/parts { screws_in_box }
import ../rules/wardrobe { Wardrobe }

table Place    | label: Str {
  fitted       | "in the wardrobe"
  dish         | "in the dish"
  sofa         | "under the sofa"
  your_pocket  | "in your pocket"
  their_pocket | "in Robin's pocket"
}

fn screws_at(place: Place, wardrobe: Wardrobe) -> Int {
  match place {
    :fitted => wardrobe.screws_in_use()
    :dish => wardrobe.in_dish
    :sofa => wardrobe.under_sofa
    :your_pocket => wardrobe.in_pocket(:you)
    :their_pocket => wardrobe.in_pocket(:partner)
  }
}

pub view Tally(wardrobe: Wardrobe) {
  live places = Place.all.flat_map(place => List.filled(screws_at(place, wardrobe), place))

  <section class="tally" aria-label="The {screws_in_box} screws">
    <svg class="drawing" viewBox="0 0 {screws_in_box * 14} 24" aria-hidden="true">
      for i, place in @places key i {
        <g class="at-{place.name}" transform="translate({i * 14 + 7} 12)"><Screw/></g>
      }
    </svg>
    <ul>
      for place in Place.all {
        count = screws_at(place, wardrobe)
        if count > 0 {
          <li class="at-{place.name}"><b>{count}</b>" {place.label}"</li>
        }
      }
    </ul>
  </section>
}
