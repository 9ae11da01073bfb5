#!/usr/bin/env python3
# Runs the built program, $PROGRAM, on a large outage over real sockets, and kills it partway. The
# services pay whatever they're asked to, and lose some requests and some replies. Only the run
# that's killed has --round-up. Set ORDERS to try another size.
import http.server
import json
import os
import random
import subprocess
import threading
from fractions import Fraction

rng = random.Random(1)
order_count = int(os.environ.get("ORDERS", 3000))


def make_order(name):
    lines = [
        {"item": item, "quantity": rng.randint(1, 3), "unit_price": rng.randint(500, 20000)}
        for item in rng.sample(["koshari", "feteer", "ful", "طعمية", "tea"], rng.randint(1, 4))
    ]
    sent = {line["item"]: rng.choice([line["quantity"], line["quantity"], 0, 1]) for line in lines}
    menu_price = sum(line["quantity"] * line["unit_price"] for line in lines)
    missing = sum((line["quantity"] - sent[line["item"]]) * line["unit_price"] for line in lines)
    discount = rng.randint(0, menu_price // 2)
    bill = menu_price - discount + 1500
    voucher = rng.randint(0, bill)
    method = "card" if missing == menu_price else rng.choice(["card", "cash"])
    is_disputed = rng.random() < 0.05

    # The missing items' part of the discounted price, rounded up to a whole piaster.
    loss = -(-Fraction(missing, menu_price) * (menu_price - discount) // 1)
    if missing == menu_price:
        loss = bill

    # A person rules on half of the disputes, and on every double charge.
    ruling = []
    if is_disputed and rng.random() < 0.5:
        short = {line["item"]: line["quantity"] - sent[line["item"]] for line in lines}
        ruling = [f"missing {count} x {item}" for item, count in short.items() if count]
        ruling = ruling or ["missing nothing"]
    elif is_disputed:
        loss = None

    second_charge = []
    if rng.random() < 0.05:
        second_charge = [{"id": "p3", "method": "card", "amount": bill, "refunds": []}]
        ruling.append("overcharged p3")

    return {
        "loss": None if loss is None else loss + bill * len(second_charge),
        "ruling": ruling,
        "tickets": {"is_closed": True, "handed_over": {**sent, "pizza": int(is_disputed)}},
        "trips": {"is_closed": True, "picked_up": sent, "delivered": sent},
        "orders": {
            "order": name,
            "lines": lines,
            "discounts": [{"code": "EID", "amount": discount, "minimum_spend": menu_price}],
            "delivery_fee": 1500,
            "payments": [
                {"id": "p1", "method": method, "amount": bill - voucher, "refunds": []},
                {"id": "p2", "method": "voucher", "amount": voucher, "refunds": []},
                *second_charge,
            ],
        },
    }


orders = {f"C-{number}": make_order(f"C-{number}") for number in range(order_count)}
keys_seen = set()
well_under_way = threading.Event()


class Services(http.server.BaseHTTPRequestHandler):
    protocol_version = "HTTP/1.1"
    disable_nagle_algorithm = True

    def do_GET(self):
        _, collection, name = self.path.split("/")
        self.reply(orders[name][collection])

    def do_POST(self):
        request = json.loads(self.rfile.read(int(self.headers["Content-Length"])))
        key = self.headers["Idempotency-Key"]
        fault = None if key in keys_seen else {0: "request", 1: "reply"}.get(len(keys_seen) % 50)
        keys_seen.add(key)
        if len(keys_seen) > order_count // 3:
            well_under_way.set()

        refund = {"key": key, "amount": request["amount"], "status": "done"}
        for payment in orders[self.path.split("/")[2]]["orders"]["payments"]:
            if payment["id"] == request["payment"] and fault != "request":
                payment["refunds"].append(refund)

        if fault:
            self.close_connection = True
        else:
            self.reply(refund)

    def reply(self, value):
        body = json.dumps(value).encode()
        self.send_response(200)
        self.send_header("Content-Length", str(len(body)))
        self.end_headers()
        self.wfile.write(body)

    def log_message(self, *_):
        pass


class Server(http.server.ThreadingHTTPServer):
    request_queue_size = 256

    def handle_error(self, *_):
        pass  # The kill breaks the connections that are open.


server = Server(("127.0.0.1", int(os.environ["PORT"])), Services)
threading.Thread(target=server.serve_forever, daemon=True).start()

settings = dict(os.environ)
for service in ["RESTAURANT", "COURIER", "PAYMENT"]:
    settings[f"{service}_URL"] = f"http://127.0.0.1:{server.server_port}"
    settings[f"{service}_TOKEN"] = "placeholder-token"

with open("orders.txt", "w") as listing:
    listing.write("\n".join(orders))

with open("rulings.txt", "w", encoding="utf-8") as rulings:
    rulings.writelines(f"{name} {line}\n" for name in orders for line in orders[name]["ruling"])

options = ["--rulings", "rulings.txt", "--wait", "3s"]
command = [os.environ["PROGRAM"], "orders.txt", "journal", *options]
first = subprocess.Popen([*command, "--round-up"], env=settings, stderr=subprocess.DEVNULL)
try:
    assert well_under_way.wait(300), "the first run sent too few refunds"
finally:
    first.kill()
    first.wait()


def was_begun(name):
    try:
        with open(f"journal/{name}.json") as record:
            return json.load(record).get("plan") is not None
    except FileNotFoundError:
        return False


extras = {}
for name in filter(was_begun, orders):
    loss, payments = orders[name]["loss"], orders[name]["orders"]["payments"]
    extras[name] = min(-loss % 100, sum(payment["amount"] for payment in payments) - loss)

second = subprocess.run(command, env=settings, capture_output=True, encoding="utf-8", timeout=600)
assert second.returncode == 1, second.stderr[-2000:]

entries = [line.split(": ") for line in second.stdout.splitlines()[:-1] if not line.startswith(" ")]
assert [entry[0] for entry in entries] == list(orders)

shown = [line for line in second.stdout.splitlines() if line.startswith("  rounded")]
rounded = [f"  rounded up by 0.{extra:02} EGP" for extra in extras.values() if extra]
assert shown == rounded and rounded

for name, outcome, *_ in entries:
    loss, payments = orders[name]["loss"], orders[name]["orders"]["payments"]
    assert outcome == ("needs a person" if loss is None else "repaid" if loss else "fine"), name

    returned = [sum(refund["amount"] for refund in payment["refunds"]) for payment in payments]
    assert sum(returned) == (loss or 0) + extras.get(name, 0), (name, returned, loss)
    for amount, payment in zip(returned, payments):
        assert amount <= payment["amount"] and len(payment["refunds"]) <= 1, name
        if payment["id"] == "p3" and loss:
            assert amount == payment["amount"], name

print(second.stdout.splitlines()[-1])
