// The firmware of a small drive that stripes its pages over eight channels. A command saves its
// first page and its number of pages, and splits into a child for each. A child saves its page and
// how many times it has retried.

import stackless { Next, Routine, StepTable, Task }

pub const channels = 8
const max_retries = 2

// The state that all steps share. In place of a host, it makes up the data and checks what's read.
pub data Drive {
  pages_read: Int = 0,
  wrong_pages: Int = 0,
  retries: Int = 0,
  pages_dropped: Int = 0,
}

pub data Commands { write: Routine, read: Routine }

pub fn add_commands(edit table: StepTable<Drive>) -> Commands {
  write_page = table.routine([take_buffer, program_page])
  read_page = table.routine([take_buffer, read_page_once, retry_or_deliver], on_stop: drop_page)
  Commands {
    write: table.routine([split(_, _, write_page)]),
    read: table.routine([split(_, _, read_page)]),
  }
}

// This is its routine's last step, so the command ends after the join, and fails if a child did.
fn split(edit _drive: Drive, edit task: Task, child: Routine) -> Next {
  [first_page, pages, _] = task.saved
  for page in first_page..first_page + pages { task.spawn(child, [page, 0, 0]) }
  :join
}

fn take_buffer(edit _drive: Drive, edit _task: Task) -> Next { :take_buffer }

fn program_page(edit _drive: Drive, edit task: Task) -> Next {
  page = task.saved[0]
  task.buffer().store_le32(0, page)
  :program(page % channels, page / channels)
}

fn read_page_once(edit _drive: Drive, edit task: Task) -> Next {
  page = task.saved[0]
  :read(page % channels, page / channels)
}

fn retry_or_deliver(edit drive: Drive, edit task: Task) -> Next {
  if not task.has_failed {
    drive.pages_read += 1
    if task.buffer().load_le32(0) != task.saved[0] { drive.wrong_pages += 1 }
    return :done
  }

  if task.saved[1] == max_retries { return :failed }
  task.saved[1] += 1
  drive.retries += 1
  task.has_failed = false
  task.go_to(task.position - 1)
  :go_on
}

fn drop_page(edit drive: Drive, _task: Task) { drive.pages_dropped += 1 }
