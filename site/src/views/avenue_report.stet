// Shows how the group fits across the avenue.
import ../rules/avenue
import ../rules/review { Review }
import ../units { meters }
import ./picture { Picture }

pub view AvenueReport(review: Review) {
  (formation, workshop) = (review.formation, review.workshop)

  <Picture scene={:parade} label="The group on the avenue"/>
  <footer class="caption">
    if formation.across == 0 {
      <h2>"Not one dancer fits across"</h2>
      (fan, road) = (review.extent.width(), meters(workshop.avenue_width))
      <p>
        "The fan is {meters(fan)} wide, "
        if formation.width > fan {
          "but takes {meters(formation.width)} with its dancer, and the avenue is only {road}."
        } else {
          "and the avenue only {road}."
        }
      </p>
    } else {
      used = avenue.row_width(formation.across, formation.width, workshop.clearance)
      <h2>
        "Room for {formation.across} abreast, so the group makes {formation.rows.with_noun("row", "rows")}"
      </h2>
      <p>
        "With {workshop.clearance} cm between fans, a full row takes {meters(used)} of the avenue's {meters(workshop.avenue_width)}."
      </p>
    }
  </footer>
}
