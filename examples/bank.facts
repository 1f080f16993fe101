# Who can change Savings? One of its writers is only reached through a stored callback.
fn main()
main: savings = new Savings
main: log = new Log
main: rates = new Rates
main: deposit(savings, 100)
main: hook = &charge_fee
main: register(hook)
main: month_end(savings)
main: spare = &wipe
main: wipe(log)

fn deposit(account, amount)
deposit: *account = amount

fn register(callback)
register: @hooks = new HookTable
register: *@hooks = callback

fn month_end(account)
month_end: hook = *@hooks
month_end: (*hook)(account)

fn charge_fee(account)
charge_fee: *account = 5

fn wipe(anything)
wipe: *anything = 0
