// The people whom most scenes are about.
import calls { ExportCall }
import email { Email }
import test_tabs { BrowserTab }
import server/scenarios { TestClient }
import ./account { joined }
import ./managing

pub data Colleague { client: TestClient, id: Text, address: Email }

pub fn address_of(name: Str) -> Email { Email.read("{name}@example.com") else never }

pub fn colleague(name: Str) -> Colleague {
  client = joined(name)
  Colleague { client, id: client.send(Server.account.my_id()), address: address_of(name) }
}

pub fn Colleague.send<T: Owned>(self, call: ExportCall<T>) -> T { @client.send(call) }
pub fn Colleague.open_tab(self, path: Str) -> BrowserTab { @client.open_tab(path) }

pub fn start_managing(manager: Colleague, employee: Colleague) {
  manager.send(Server.managing.ask(employee.address))
  employee.send(Server.managing.accept(manager.id))
}

// Mia manages Eli.
pub fn mia_and_eli() -> (Colleague, Colleague) {
  (mia, eli) = (colleague("Mia"), colleague("Eli"))
  start_managing(mia, eli)
  (mia, eli)
}

// Returns what the person is told when the server refuses their call.
pub fn Colleague.refusal<T: Owned>(self, call: ExportCall<T>) -> Text {
  _ = @client.send(call) catch error { return error.message }
  "It wasn't refused."
}
