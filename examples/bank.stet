// Three payments compete for Ann's money, and only two can be made. Which one is refused depends on
// the work that each declares, and never on which worker is quicker.

import lockstep { Request }

const names: List<Text> = ["Ann", "Bo", "Cy", "Di"]

data Payment { from: Int, to: Int, amount: Int }
type Task = check(Payment) | pay(Payment)

fn start(payment: Payment, work: Size) -> Request<Task> { Request { state: :check(payment), work } }

fn main() {
  roots: List<Request<Task>> = [
    start(Payment { from: 0, to: 1, amount: 40 }, work: 30),
    start(Payment { from: 0, to: 2, amount: 40 }, work: 10),
    start(Payment { from: 0, to: 3, amount: 40 }, work: 20),
  ]

  // Each account is a lock, whose value is its balance.
  outcome = lockstep.run(roots, workers: 4, first_value: _ => 100, run_step: (task, step) => {
    match task {
      // Slow work goes in a step that holds no locks. Then the task asks for both accounts.
      :check(payment) => Request { state: :pay(payment), locks: [payment.from, payment.to] }
      :pay(payment) => {
        if step.value(payment.from) >= payment.amount {
          step.value(payment.from) -= payment.amount
          step.value(payment.to) += payment.amount
        }

        none
      }
    }
  })

  for account, balance in outcome.values { Console.print("{names[account]} has {balance}") }
}
