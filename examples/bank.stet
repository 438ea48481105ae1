// Three payments compete for Ann's money, and only two can be made. Which one is refused depends on
// the work that each declares, and never on which worker is quicker.

import cores
import lockstep { Request, Step }

const names: List<Text> = ["Ann", "Bo", "Cy", "Di"]

data Payment { from: Int, to: Int, amount: Int }
type Task = check(Payment) | pay(Payment)

// Each account is a lock, whose value is its balance.
locked port Bank = lockstep.Runtime<Task, Int>

fn start(payment: Payment, work: Size) -> Request<Task> { Request { state: :check(payment), work } }

fn run_step(task: Task, edit step: Step<Task, Int>) -> Request<Task>? {
  match task {
    // Slow work goes in a step that holds no locks. Then the task asks for both accounts.
    :check(payment) => Request { state: :pay(payment), locks: [payment.from, payment.to] }
    :pay(payment) => {
      if step.value(payment.from) >= payment.amount {
        step.value(payment.from) -= payment.amount
        step.value(payment.to) += payment.amount
      }

      none
    }
  }
}

fn main() {
  roots: List<Request<Task>> = [
    start(Payment { from: 0, to: 1, amount: 40 }, work: 30),
    start(Payment { from: 0, to: 2, amount: 40 }, work: 10),
    start(Payment { from: 0, to: 3, amount: 40 }, work: 20),
  ]

  with Bank = lockstep.new<Task, Int>(roots, workers: 4) {
    cores.each(4, _ => lockstep.work(Bank, _ => 100, run_step))
    for account, balance in Bank.take_outcome().values {
      Console.print("{names[account]} has {balance}")
    }
  }
}
