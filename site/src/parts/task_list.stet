import ../words/findings { Task }

pub view TaskList(tasks: [Task]) {
  <ol class="tasks">
    for task in tasks key task.title {
      <li><strong>{task.title}</strong><p>{task.detail}</p></li>
    }
  </ol>
}
