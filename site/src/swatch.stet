// A picture of a patch: the area's pigment, under as much dirt as the inspectors say is left.
import ../../share/pigments { Pigment }

// `dirt_left` is in percent. A patch that nobody has rated is drawn as an outline.
pub view Swatch(pigment: Pigment, dirt_left: Int?) {
  <span
    class="swatch"
    class.unrated={dirt_left is none}
    style.background-color={pigment.color}
    aria-hidden="true"
  >
    <span style.opacity="{dirt_left else 100}%"></span>
  </span>
}
