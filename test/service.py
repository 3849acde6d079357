# Starts the built server, calls it and loads its database, for the scripts. They're given the
# program's path in PROGRAM, free ports from PORT on, and an empty database in DATABASE_URL.
import http.client
import json
import os
import socket
import subprocess
import time

PORTS = [int(os.environ["PORT"]), int(os.environ["PORT"]) + 1]
TOKEN = "the-admins-token-for-tests"

servers = []


def start(port):
    env = {**os.environ, "PORT": str(port), "ADMIN_TOKEN": TOKEN}
    server = subprocess.Popen([os.environ["PROGRAM"]], env=env)
    servers.append(server)
    while server.poll() is None:
        try:
            socket.create_connection(("127.0.0.1", port)).close()
            return
        except ConnectionRefusedError:
            time.sleep(0.05)
    raise AssertionError("the server didn't start")


def kill_all():
    while servers:
        server = servers.pop()
        server.kill()
        server.wait()


def send(method, path, body=None, port=PORTS[0]):
    """Returns the reply's status and its JSON."""
    headers = {"Content-Type": "application/json", "Authorization": f"Bearer {TOKEN}"}
    connection = http.client.HTTPConnection("127.0.0.1", port, timeout=120)
    connection.request(method, path, None if body is None else json.dumps(body), headers)
    response = connection.getresponse()
    text = response.read()
    connection.close()
    return response.status, json.loads(text)


def call(method, path, body=None):
    status, reply = send(method, path, body)
    assert status in (200, 201), (method, path, status, reply)
    return reply


def check_body(day, species, count):
    """A check that has the same count of each of these species."""
    counts = [{"species_id": each, "count": count} for each in species]
    return {"checked_on": day, "counts": counts, "lure_replaced": False}


def run_sql(statements):
    subprocess.run(["psql", os.environ["DATABASE_URL"], "-qc", statements], check=True)


def without_rules(tables, statements):
    """Returns SQL that runs the statements with these tables' triggers off, since checking the rules
    for each of many rows is slow. The statements have to leave every rule true."""
    def switch(how):
        return "".join(f"alter table {table} {how} trigger user;" for table in tables)

    return f"{switch('disable')} {statements}; {switch('enable')}"


def add_counts(rows):
    """Returns SQL that saves these counts, and copies the latest as the server would."""
    return without_rules(["species_count", "latest_count"], f"""
        analyze site, trap, trap_check;
        with added as (insert into species_count {rows} returning *)
        insert into latest_count
        select distinct on (trap_id, species_id) trap_id, species_id, checked_on, count
        from trap_check join added on check_id = id order by trap_id, species_id, checked_on desc;
        analyze species_count, latest_count""")
