#!/usr/bin/env python3
# Crowds the same six weeks with the largest quotes, any of which would squeeze out all the others,
# and checks that the built server still answers each query that reads them.
import datetime, http.client, json, os, subprocess, tempfile, time

QUOTES = 2000
MOST_BYTES_PER_QUOTE = 12_000
LARGEST_CENTS = 2**63 - 1
PORT = int(os.environ["PORT"])
connection = http.client.HTTPConnection("127.0.0.1", PORT, timeout=60)
headers = {"content-type": "application/json", "origin": f"http://127.0.0.1:{PORT}"}


def call(name, **arguments):
    connection.request("POST", f"/_calls/{name}", json.dumps(arguments), headers)
    reply = connection.getresponse()
    body = reply.read()
    assert reply.status == 200, f"{name}: {reply.status} {body[:200]}"
    assert len(body) <= QUOTES * MOST_BYTES_PER_QUOTE, f"{name}: {len(body)} bytes"
    if cookie := reply.getheader("set-cookie"):
        headers["cookie"] = cookie.split(";")[0]
    return json.loads(body)


def wait_for_server():
    for _ in range(300):
        try:
            return connection.connect()
        except ConnectionRefusedError:
            time.sleep(0.1)
    raise TimeoutError("the server didn't start")


def crowd_a_week():
    call("account/sign_in", email="owner@example.com", password="a-long-password")
    today = datetime.date.fromisoformat(call("office/current")["today"])
    week = str(today + datetime.timedelta(days=14 - today.weekday()))
    last = str(today + datetime.timedelta(days=49 - today.weekday()))
    call("crew/fill", first=week, last=last, crew_days=10, replaces=False)
    terms = dict(customer="🎨" * 80, job="🎨" * 120, week=week, days=6, expires=week)
    terms["later_days"] = [6] * 5
    details = dict(phone="🎨" * 40, email=None, price=f"{LARGEST_CENTS // 100}.{LARGEST_CENTS % 100:02}", notes="🎨" * 2000)
    for _ in range(QUOTES):
        call("quotes/add", entry=dict(terms=terms, details=details))

    assert sum(load["quoted"] for load in call("outlook/loads")) == 36 * QUOTES
    worths = call("worth/upcoming")
    assert sum(int(worth["quoted"]["cents"]) for worth in worths) == LARGEST_CENTS * QUOTES
    assert len(call("outlook/plan", week=last)["quotes"]) == QUOTES
    query = dict(search="", filter="", sort="customer", page=1, page_size=25)
    assert call("quote_list/page", query=query)["total"] == QUOTES
    chases = call("follow_ups/list")["to_chase"]
    assert [chase["squeezes_out"]["count"] for chase in chases] == [QUOTES - 1] * QUOTES


with tempfile.TemporaryDirectory() as data:
    settings = dict(DATA=data, ADMIN_EMAIL="owner@example.com", ADMIN_PASSWORD="a-long-password")
    server = subprocess.Popen(
        [os.environ["PROGRAM"]], env=os.environ | settings, stderr=subprocess.DEVNULL
    )
    try:
        wait_for_server()
        crowd_a_week()
    finally:
        server.terminate()
        server.wait()
