// The badges that several screens use.
import ../../share/work { Kind, Status }

pub view KindBadge(kind: Kind) {
  <span class="badge kind-badge {kind.name}">{kind.short_label}</span>
}

pub view StatusBadge(status: Status) {
  <span class="badge" class.primary={status is :in_progress} class.success={status is :done}>
    {status.label}
  </span>
}
