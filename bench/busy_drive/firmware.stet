// The firmware of a busy drive. Its steps do almost nothing, so the time goes to the kernel.
//
// A command saves its first page and its number of pages. A task for one page saves that page.

import stackless { Next, Routine, StepTable, Task }

pub const channels = 16

// A collection of garbage has a child for each group, which has a child for each page.
const groups = 4
const pages_per_group = 8
pub const tasks_per_collection = groups * (1 + pages_per_group)

pub data Drive { pages: Int = 0, joins: Int = 0, retries: Int = 0, cleanups: Int = 0 }

pub data Routines {
  read_page: Routine,
  write_page: Routine,
  read_pages: Routine,
  write_pages: Routine,
  collect: Routine,
}

pub fn add_routines(edit table: StepTable<Drive>) -> Routines {
  read_page = table.routine([take_buffer, read, retry_or_count], clean_up)
  write_page = table.routine([take_buffer, program, count_page], clean_up)
  move_page = table.routine([take_buffer, read, retry_or_move, count_page], clean_up)
  move_group = table.routine([split(_, _, move_page), count_join], clean_up)
  Routines {
    read_page,
    write_page,
    read_pages: table.routine([split(_, _, read_page), count_join], clean_up),
    write_pages: table.routine([split(_, _, write_page), count_join], clean_up),
    collect: table.routine([split_into_groups(_, _, move_group), erase, count_join], clean_up),
  }
}

fn split(edit _drive: Drive, edit task: Task, child: Routine) -> Next {
  [first, pages, _] = task.saved
  for page in first..first + pages { task.spawn(child, [page, 0, 0]) }
  :join
}

fn split_into_groups(edit _drive: Drive, edit task: Task, child: Routine) -> Next {
  for group in 0..u32(groups) {
    first = task.saved[0] + group * pages_per_group
    task.spawn(child, [first, pages_per_group, 0], pages_per_group)
  }

  :join
}

fn take_buffer(edit _drive: Drive, edit _task: Task) -> Next { :take_buffer }

fn read(edit _drive: Drive, edit task: Task) -> Next {
  :read(task.saved[0] % channels, task.saved[0] / channels)
}

fn program(edit _drive: Drive, edit task: Task) -> Next {
  :program(task.saved[0] % channels, task.saved[0] / channels)
}

fn erase(edit _drive: Drive, edit task: Task) -> Next {
  :erase(task.saved[0] % channels, task.saved[0] / channels)
}

fn retry(edit drive: Drive, edit task: Task) -> Next {
  drive.retries += 1
  task.has_failed = false
  task.go_to(task.position - 1)
  :go_on
}

fn retry_or_count(edit drive: Drive, edit task: Task) -> Next {
  if task.has_failed { retry(edit drive, edit task) } else { count_page(edit drive, edit task) }
}

fn retry_or_move(edit drive: Drive, edit task: Task) -> Next {
  if task.has_failed { return retry(edit drive, edit task) }
  task.saved[0] += 4099
  program(edit drive, edit task)
}

fn count_page(edit drive: Drive, edit _task: Task) -> Next {
  drive.pages += 1
  :done
}

fn count_join(edit drive: Drive, edit _task: Task) -> Next {
  drive.joins += 1
  :done
}

fn clean_up(edit drive: Drive, _task: Task) { drive.cleanups += 1 }
