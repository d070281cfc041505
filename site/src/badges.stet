// The badges that say where something stands.
import ../../share/terms { Standing }

pub view StandingBadge(standing: Standing) {
  <span class="badge" class.warning={standing is :live} class.primary={standing is :booked}>
    {standing.label}
  </span>
}
