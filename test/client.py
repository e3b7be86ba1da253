"""Starts the built server and calls it as a director, for the scripts here."""
import http.client, json, os, subprocess, threading, time, uuid
from concurrent.futures import ThreadPoolExecutor
from pathlib import Path

# Row 1 of a file of gifts, and the most that a file may have.
HEADINGS, MAX_GIFTS, MAX_BYTES = "Reference,Donor,Email,Received,Amount,Place,Purpose,Notes\n", 10_000, 5_000_000

cookie = ""
worker = threading.local()  # Each of enter_all's threads keeps a connection, since it makes thousands of calls.


def on_new_server(name, scene):
    """Returns how many bytes the scene saved."""
    settings = {"ADMIN_EMAIL": "director@example.com", "ADMIN_PASSWORD": "a-long-password", "DATA": name}
    with open(f"{name}.log", "w") as log:
        server = subprocess.Popen([os.environ["PROGRAM"]], env=os.environ | settings, stdout=log, stderr=log)
        try:
            sign_in()
            scene()
        finally:
            server.terminate()
            server.wait()
    return sum(file.stat().st_size for file in Path(name).rglob("*") if file.is_file())


def sign_in():
    global cookie
    cookie = ""
    for _ in range(300):
        try:
            return call("account/sign_in", email="director@example.com", password="a-long-password")
        except ConnectionRefusedError:
            time.sleep(0.1)
    raise SystemExit("the server didn't start")


def connect():
    return http.client.HTTPConnection("127.0.0.1", int(os.environ["PORT"]), timeout=60)


def post(name, arguments):
    """An argument called `file` is sent as an upload. Returns the reply's status and its body."""
    global cookie
    headers = {"content-type": "application/json", "origin": os.environ["URL"], "cookie": cookie,
               "idempotency-key": str(uuid.uuid4())}
    if "file" in arguments:
        headers["content-type"] = "multipart/form-data; boundary=BOUNDARY"
        part = "--BOUNDARY\r\ncontent-disposition: form-data; name="
        sent = (f'{part}"arguments"\r\n\r\n{json.dumps(arguments | {"file": 1})}\r\n'
                f'{part}"file"; filename="gifts.csv"\r\n\r\n{arguments["file"]}\r\n--BOUNDARY--\r\n')
    else:
        sent = json.dumps(arguments)
    kept = getattr(worker, "connection", None)
    connection = kept or connect()
    connection.request("POST", "/_calls/" + name, sent.encode(), headers)
    reply = connection.getresponse()
    body = reply.read()
    if not kept:
        connection.close()
    cookie = reply.getheader("set-cookie", cookie).split(";")[0]
    return reply.status, body


def call(name, **arguments):
    status, body = post(name, arguments)
    assert status == 200, (name, status, body[:300])
    return json.loads(body)


def timed(name, within=60, **arguments):
    start = time.monotonic()
    result = call(name, **arguments)
    seconds = time.monotonic() - start
    print(f"{name}: {seconds:.2f} s", flush=True)
    assert seconds < within
    return result


def enter_all(name, rows, arguments_for):
    with ThreadPoolExecutor(16, initializer=lambda: setattr(worker, "connection", connect())) as pool:
        for row, id in zip(rows, pool.map(lambda row: call(name, **arguments_for(row)), rows)):
            row["id"] = id
    return rows


def new_donors(count):
    return enter_all("donors/add", [{"n": n} for n in range(count)], lambda row: {
        "donor": {"name": f"Donor {row['n']}", "email": f"donor{row['n']}@example.com"}})
