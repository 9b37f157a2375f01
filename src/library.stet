// What's known about the libraries of CPython, MicroPython and CircuitPython. A name is dotted, and
// `()` stands for the result of a call, as in `asyncio.Event().wait`.
import ./exceptions { ExceptionKind }
import ./lengths { Micros }

// Why a wait isn't sure to pause.
pub table Doubt | reason: Str {
  event_set     | "it doesn't pause if the event is already set"
  lock_free     | "it doesn't pause if the lock is free"
  queue_ready   | "it doesn't pause if the queue is ready"
  tasks_done    | "it doesn't pause if there's no unfinished task to wait for"
  unseen        | "the check can't see into this wait, so it may not pause"
}

// What a call of a name does.
pub type Role =
  | blocks
  | blocks_or_times_out
  | pauses            // returns a wait that always pauses
  | may_pause(Doubt)  // returns a wait that may not
  | limits_wait       // returns a wait that's only as sure to pause as its argument
  | gathers
  | waits_for_thread  // returns a wait that starts a thread
  | starts_thread     // returns a wait for one that it has started
  | creates_task
  | ensures_task  // may be given a task, in place of making one
  | runs_main     // runs the event loop until its argument ends
  | runs_forever
  | gets_loop
  | gets_outcome  // of a task
  | schedules_callback(position: Size)  // and passes it the arguments after that
  | sets_callback  // and supplies its arguments itself
  | sets_handler  // of a pin or a timer
  | harmless  // doesn't keep its arguments, and only raises if they're wrong
  | measures  // is harmless, and returns a number or a truth value
  | describes  // is harmless, and returns text
  | converts  // may raise, but doesn't keep its arguments
  | opens  // may raise, and returns a connection
  | returns_argument
  | makes_range
  | uses_items(ItemUse)
  | makes_queue
  | makes_partial
  | makes_dataclass
  | describes_field
  | replaces_fields
  | suppresses
  | finds_parents
  | names_interruption(ExceptionKind)
  | names_exception(ExceptionKind)  // one that may be raised without a pause
  | exits

// What a call makes of its arguments' items.
pub type ItemUse =
  | copies
  | builds_dict
  | advances  // takes just the next one
  | picks_one
  | consumes
  | sums  // may be given a start too
  | counts
  | cycles
  | repeats
  | relays    // returns an iterator that lasts as long as its argument
  | iterates  // does the same, or is given a function and the result to stop at
  | filters
  | maps
  | slices
  | enumerates
  | zips

// Braces list alternatives, as in a shell.
const catalog: List<(Role, Text)> = [
  (:blocks, `time.{sleep,sleep_ms,sleep_us} builtins.input sys.stdin.{read,readline}`),
  (:blocks, `machine.{lightsleep,deepsleep,sleep,time_pulse_us} pyb.{delay,udelay}`),
  (:blocks, `microcontroller.delay_us alarm.light_sleep_until_alarms dht.{DHT11,DHT22}().measure`),
  (:blocks, `{machine,esp,pyb}.dht_readinto`),
  (
    :blocks,
    `{requests,requests.Session(),adafruit_requests.Session(),httpx}.{get,post,put,patch,delete,head,request}`,
  ),
  (:blocks, `urllib.request.{urlopen,urlretrieve} urllib.urequest.urlopen ntptime.{settime,time}`),
  (:blocks, `select.select`),
  (:blocks_or_times_out, `socket.{getaddrinfo,gethostbyname,create_connection}`),
  (
    :blocks_or_times_out,
    `{socket.socket,socket.create_connection}().{accept,connect,recv,recvfrom,recv_into,sendall}`,
  ),
  (:blocks_or_times_out, `{socket.socket,socket.create_connection}().{read,readline,readinto}`),
  (
    :opens,
    `{socket.socket,socket.create_connection}().{dup,makefile} socket.{create_server,socketpair}`,
  ),
  (:opens, `{ssl,ssl.SSLContext(),ssl.create_default_context()}.wrap_socket`),
  (:opens, `socketpool.SocketPool().socket`),
  (
    :blocks,
    `network.WLAN().scan wifi.radio.connect umqtt.{simple,robust}.MQTTClient().{connect,wait_msg}`,
  ),
  (:blocks, `os.{system,wait,waitpid} subprocess.{run,call,check_call,check_output}`),
  (:blocks, `subprocess.Popen().{wait,communicate} threading.{Thread().join,Event().wait}`),
  (:blocks, `serial.Serial().{read,readline,read_until}`),
  (:pauses, `asyncio.{sleep,sleep_ms}`),
  (:waits_for_thread, `asyncio.to_thread`),
  (:starts_thread, `asyncio.Loop().run_in_executor`),
  (:may_pause(:event_set), `asyncio.{Event,ThreadSafeFlag}().wait`),
  (
    :may_pause(:lock_free),
    `asyncio.{Lock,Semaphore,BoundedSemaphore,Condition}().{acquire,__aenter__}`,
  ),
  (:may_pause(:queue_ready), `asyncio.{Queue,LifoQueue,PriorityQueue}().{get,put,join}`),
  (:may_pause(:tasks_done), `asyncio.{wait,TaskGroup().__aexit__}`),
  (:may_pause(:unseen), `asyncio.open_{,unix_}connection asyncio.start_{,unix_}server`),
  (:may_pause(:unseen), `asyncio.Condition().wait asyncio.Loop().sock_accept`),
  (:may_pause(:unseen), `asyncio.{StreamReader,StreamWriter}().read{,line,exactly,until,into}`),
  (:may_pause(:unseen), `asyncio.{StreamReader,StreamWriter}().{drain,wait_closed}`),
  (:may_pause(:unseen), `asyncio.Loop().create_{,unix_}server`),
  (:may_pause(:unseen), `asyncio.{,Abstract}Server().{serve_forever,start_serving,wait_closed}`),
  (:limits_wait, `asyncio.{wait_for,wait_for_ms}`),
  (:gathers, `asyncio.gather`),
  (:creates_task, `asyncio.{,Loop().,TaskGroup().}create_task`),
  (:ensures_task, `asyncio.{ensure_future,shield}`),
  (:runs_main, `asyncio.{run,Runner().run,Loop().run_until_complete}`),
  (:runs_forever, `asyncio.Loop().run_forever`),
  (:gets_loop, `asyncio.{get_event_loop,get_running_loop,new_event_loop}`),
  (
    :sets_callback,
    `asyncio.Task().add_done_callback umqtt.{simple,robust}.MQTTClient().set_callback`,
  ),
  (:schedules_callback(0), `asyncio.Loop().call_soon{,_threadsafe} micropython.schedule`),
  (:schedules_callback(1), `asyncio.Loop().{call_later,call_at,add_reader,add_writer}`),
  (:schedules_callback(1), `asyncio.Loop().add_signal_handler`),
  (:sets_handler, `{machine,pyb}.Pin().irq pyb.Timer().callback`),
  (:sets_handler, `{machine,pyb}.Timer{,.__init__,().__init__,().init}`),
  (:harmless, `builtins.{print,object} abc.ABC gc.collect`),
  (:describes, `builtins.{repr,str}`),
  (:measures, `builtins.{bool,isinstance} asyncio.{Event,ThreadSafeFlag}().is_set`),
  (
    :harmless,
    `asyncio.{Event,ThreadSafeFlag}().{set,clear} asyncio.{timeout,TaskGroup}().__aenter__`,
  ),
  (:harmless, `asyncio.{Lock,Semaphore,BoundedSemaphore,Condition,timeout}().__aexit__`),
  (
    :measures,
    `builtins.len time.{time,monotonic,monotonic_ns,ticks_ms,ticks_us,ticks_add,ticks_diff}`,
  ),
  (:converts, `builtins.{int,float,round,abs}`),
  (:returns_argument, `micropython.const builtins.const copy.{copy,deepcopy}`),
  (:makes_range, `builtins.range`),
  (:uses_items(:copies), `builtins.{list,tuple,set,frozenset,sorted,reversed}`),
  (:uses_items(:copies), `collections.deque random.{sample,choices}`),
  (:uses_items(:builds_dict), `builtins.dict collections.OrderedDict`),
  (:uses_items(:advances), `builtins.next`),
  (:uses_items(:picks_one), `builtins.{min,max} random.choice`),
  (:uses_items(:consumes), `builtins.{any,all}`),
  (:uses_items(:sums), `builtins.sum`),
  (:uses_items(:counts), `itertools.count`),
  (:uses_items(:cycles), `itertools.cycle`),
  (:uses_items(:repeats), `itertools.repeat`),
  (:uses_items(:relays), `itertools.chain`),
  (:uses_items(:iterates), `builtins.iter`),
  (:uses_items(:filters), `builtins.filter`),
  (:uses_items(:maps), `builtins.map`),
  (:uses_items(:slices), `itertools.islice`),
  (:uses_items(:enumerates), `builtins.enumerate`),
  (:uses_items(:zips), `builtins.zip`),
  (:makes_queue, `asyncio.{Queue,LifoQueue,PriorityQueue}`),
  (:makes_partial, `functools.partial`),
  (:makes_dataclass, `dataclasses.dataclass`),
  (:describes_field, `dataclasses.field`),
  (:replaces_fields, `dataclasses.replace`),
  (:harmless, `contextlib.{suppress,suppress().__enter__}`),
  (:suppresses, `contextlib.suppress().__exit__`),
  (:finds_parents, `builtins.super`),
  (:names_interruption(:cancel), `asyncio.CancelledError`),
  (:names_interruption(:timeout), `asyncio.TimeoutError`),
  (:names_exception(:timeout), `socket.timeout`),
  (:exits, `sys.exit builtins.{exit,quit} machine.soft_reset`),
  (:gets_outcome, `asyncio.Task().{result,exception}`),
]

// The sleeps, and how many microseconds they take for an argument of 1.
table time_unit_of(name: Str) -> Micros? {
  "time.sleep"                   => 1_000_000
  "time.sleep_ms" or "pyb.delay" => 1000
  "time.sleep_us" or "pyb.udelay" or "microcontroller.delay_us" => 1
  _                              => none
}

// How a call gives her a connection, which then goes by the name of one that she made.
pub data Handover { way: Way, connection: Name }
pub type Way = returned | in_pair | to_handler

// A stream's two ends have the same waits here, as they do on her board, so one name does for both.
const handover_catalog: List<(Way, Text, Text)> = [
  (:returned, `socket.socket()`, `socket.{socket,create_connection}().{dup,makefile}`),
  (:returned, `socket.socket()`, `socket.create_server socketpool.SocketPool().socket`),
  (:returned, `socket.socket()`, `{ssl,ssl.SSLContext(),ssl.create_default_context()}.wrap_socket`),
  (:returned, `asyncio.Server()`, `asyncio.Loop().create_{,unix_}server`),
  (:in_pair, `socket.socket()`, `socket.{socket,create_connection}().accept`),
  (:in_pair, `socket.socket()`, `socket.socketpair asyncio.Loop().sock_accept`),
  (:in_pair, `asyncio.StreamReader()`, `asyncio.open_{,unix_}connection`),
  (:to_handler, `asyncio.StreamReader()`, `asyncio.start_{,unix_}server`),
]

// The catalog has no need of these builtins, but a handler or a test may name them.
const other_builtins: List<Text> = [
  `__name__ Exception BaseException KeyboardInterrupt SystemExit GeneratorExit Stop{,Async}Iteration`,
  `{Arithmetic,Assertion,Attribute,EOF,Import,Index,Key,Lookup,Memory,ModuleNotFound,Name}Error`,
  `{NotImplemented,Overflow,Recursion,Runtime,Syntax,Type,UnboundLocal,Value,ZeroDivision}Error`,
  `{OS,IO,BlockingIO,BrokenPipe,FileExists,FileNotFound,Interrupted,Permission,Timeout}Error`,
  `Connection{,Aborted,Refused,Reset}Error Unicode{,Decode,Encode}Error`,
]

const other_builtin_names: Set<Text> = Set.of(other_builtins.flat_map(line => expand_all(line)))

// A name in the catalog, or the start of one.
pub type Name { index: Size }

// The names in the catalog have a role, and those that only lead to them have none.
const roles: Map<Text, Role?> = index_catalog()
const texts: List<Text> = roles.keys()
const indexes: Map<Text, Size> = index_texts()
const handovers: Map<Name, Handover> = index_handovers()

fn index_catalog() -> Map<Text, Role?> {
  var found = Map<Text, Role?>()
  for (role, patterns) in catalog {
    for name in expand_all(patterns) {
      for at, byte in name.bytes {
        if byte is '.' | '(' { _ = found.get_or_insert(name[..at], none) }
      }

      found[name] = some(role)
    }
  }

  found
}

fn index_texts() -> Map<Text, Size> {
  var found = Map<Text, Size>()
  for index, text in texts { found[text] = index }
  found
}

fn index_handovers() -> Map<Name, Handover> {
  var found = Map<Name, Handover>()
  for (way, connection, calls) in handover_catalog {
    for call in find_all(calls) {
      found[call] = Handover { way, connection: find_all(connection)[0] }
    }
  }

  found
}

fn expand_all(patterns: Str) -> List<Text> {
  patterns.words().list().flat_map(pattern => expand(pattern))
}

fn expand(pattern: Str) -> List<Text> {
  require pattern.split('{').list()[1..].all(rest => rest.contains("}"))

  (before, some(rest)) = pattern.cut('{') else return [pattern]
  (choices, some(after)) = rest.cut('}') else panic("the catalog's braces are in pairs")
  choices.split(',').list().flat_map(choice => expand("{before}{choice}{after}"))
}

pub fn find(text: Str) -> Name? { Name { index: try indexes.get(text) } }

pub fn find_all(patterns: Str) -> List<Name> {
  expand_all(patterns).map(text => find(text) else panic("{text} is in the catalog"))
}

pub fn is_builtin(name: Str) -> Bool {
  other_builtin_names.has(name) or find("builtins.{name}") is not none
}

// MicroPython also has most modules with a u in front, as in uasyncio.
pub fn find_module(text: Str) -> Name? { find(text) else find(try text.strip_prefix("u")) }

pub fn Name.member(self, member: Str) -> Name? { find("{texts[@index]}.{member}") }

pub fn Name.members(self) -> List<Text> {
  prefix = "{texts[@index]}."
  below = texts.filter(text => text.starts_with(prefix)).map(text => "{text[prefix.size..]}")
  below.filter(name => not name.has('.') and not name.has('('))
}

pub fn Name.result(self) -> Name? { find("{texts[@index]}()") }

pub fn Name.owner(self) -> Name? { find(texts[@index].cut_last('.').0) }

pub fn Name.role(self) -> Role? { try roles.get(texts[@index]) }

pub fn Name.time_unit(self) -> Micros? { time_unit_of(texts[@index]) }

pub fn Name.handover(self) -> Handover? { handovers.get(self) }

pub fn Name.text(self) -> Str { texts[@index].trim_prefix("builtins.") }
