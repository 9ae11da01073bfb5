# python3 demo/with_services.py COMMAND...
#
# Runs a command with stand-ins for the three services, which stop when it does. They know two
# orders. A1 is README.md's. A2 is the same, but the restaurant says that it handed the feteer over.
# They keep their refunds in tmp/refunds.json, so that a second run finds those of the first.
import http.server
import json
import os
import pathlib
import subprocess
import sys
import threading

HANDED_OVER = {"A1": {"koshari": 2}, "A2": {"koshari": 2, "feteer": 1}}
PAYMENTS = [("card-1", "card", 10800), ("voucher-1", "voucher", 2700)]

ledger = pathlib.Path("tmp/refunds.json")
refunds = json.loads(ledger.read_text()) if ledger.exists() else {}
refunding = threading.Lock()


def statement(order):
    return {
        "order": order,
        "lines": [
            {"item": "koshari", "quantity": 2, "unit_price": 5000},
            {"item": "feteer", "quantity": 1, "unit_price": 5000},
        ],
        "discounts": [{"code": "SPEND150", "amount": 3000}],
        "delivery_fee": 1500,
        "payments": [
            {"id": id, "method": way, "amount": paid, "refunds": refunds.get(f"{order}/{id}", [])}
            for id, way, paid in PAYMENTS
        ],
    }


class Services(http.server.BaseHTTPRequestHandler):
    def do_GET(self):
        _, collection, order = self.path.split("/")
        if order not in HANDED_OVER:
            self.reply(404, {})
        elif collection == "tickets":
            self.reply(200, {"is_closed": True, "handed_over": HANDED_OVER[order]})
        elif collection == "trips":
            carried = {"koshari": 2}
            self.reply(200, {"is_closed": True, "picked_up": carried, "delivered": carried})
        else:
            self.reply(200, statement(order))

    def do_POST(self):
        order = self.path.split("/")[2]
        asked = json.loads(self.rfile.read(int(self.headers["Content-Length"])))
        made = {"key": self.headers["Idempotency-Key"], "amount": asked["amount"], "status": "done"}
        with refunding:
            refunds.setdefault(f"{order}/{asked['payment']}", []).append(made)
            ledger.parent.mkdir(exist_ok=True)
            ledger.write_text(json.dumps(refunds))
        self.reply(201, made)

    def reply(self, status, value):
        body = json.dumps(value).encode()
        self.send_response(status)
        self.send_header("Content-Length", str(len(body)))
        self.end_headers()
        self.wfile.write(body)

    def log_message(self, *_):
        pass


class Server(http.server.ThreadingHTTPServer):
    request_queue_size = 64

    def handle_error(self, *_):
        pass  # The program hangs up on a call that it no longer needs.


server = Server(("127.0.0.1", 0), Services)
threading.Thread(target=server.serve_forever, daemon=True).start()

settings = dict(os.environ)
for service in ["RESTAURANT", "COURIER", "PAYMENT"]:
    settings[f"{service}_URL"] = f"http://127.0.0.1:{server.server_port}"
    settings[f"{service}_TOKEN"] = "placeholder-token"

sys.exit(subprocess.run(sys.argv[1:], env=settings).returncode)
