// Lines from the log.
import avatar { Avatar }
import locale
import widgets/relative_time { RelativeTime }
import ../../src/activity { Line }

// On a task's own screen, there's no need to name it in each line.
pub view Timeline(lines: List<Line>, names_tasks: Bool) {
  <ol class="card timeline">
    for line in lines {
      <li>
        <Avatar name={line.actor}/>
        <div>
          <p class="deed">
            <strong>{line.actor}</strong>
            " {line.verb} "
            if line.task is some(about) {
              if names_tasks {
                <a href="/tasks/{about.number}">{about.title}</a>
              } else {
                "this task"
              }
            }
            {line.particle}
          </p>
          if not line.detail.is_empty() { <p class="muted detail">{line.detail}</p> }
        </div>
        <div class="muted when">
          <small><RelativeTime at={line.at} is_past={true}/></small>
          <span>{locale.date_time(line.at)}</span>
        </div>
      </li>
    }
  </ol>
}
