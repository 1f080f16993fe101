# Who can change Config.timeout? One of its writers is a test.
fn main()
main: config = new Config
main: set_timeout(config, 30)
main: config->path = 0

fn set_timeout(config, seconds)
set_timeout: config->timeout = seconds

fn test_timeout()
test_timeout: config = new Config
test_timeout: config->timeout = 1
