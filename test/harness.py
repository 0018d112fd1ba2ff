"""What the scripts share: fake gateways on loopback, a plan writer and a launcher for $PROGRAM."""
import json
import os
import subprocess
import sys
import threading
from http.server import BaseHTTPRequestHandler, HTTPServer
from typing import NamedTuple, Optional


class Request(NamedTuple):
    method: str
    name: str  # the controller's id
    setpoint: Optional[float]  # None for a read


class Reply(NamedTuple):
    status: int = 200
    setpoint: Optional[float] = None
    retry_after: Optional[int] = None


class Handler(BaseHTTPRequestHandler):
    def do_GET(self):
        self.answer(None)

    def do_PUT(self):
        self.answer(json.loads(self.rfile.read(int(self.headers["content-length"])))["setpoint"])

    def answer(self, setpoint):
        reply = self.server.answer(Request(self.command, self.path.split("/")[-2], setpoint))
        body = "" if reply.setpoint is None else json.dumps({"setpoint": reply.setpoint})
        self.send_response(reply.status)
        if reply.retry_after is not None:
            self.send_header("retry-after", str(reply.retry_after))
        self.send_header("content-length", str(len(body)))
        self.end_headers()
        self.wfile.write(body.encode())

    def log_message(self, *_):
        pass


class Server(HTTPServer):
    request_queue_size = 128  # One server may stand for many gateways, each under its own path.

    def handle_error(self, *arguments):
        # A run that's stopped hangs up on the requests that are under way.
        if not isinstance(sys.exc_info()[1], ConnectionError):
            super().handle_error(*arguments)


def serve(answer, port=0):
    """Has `answer` turn each Request into a Reply until the script ends, and returns the URL."""
    server = Server(("127.0.0.1", port), Handler)
    server.answer = answer
    threading.Thread(target=server.serve_forever, daemon=True).start()
    return f"http://127.0.0.1:{server.server_port}"


def substation(name, target, **fields):
    return {"id": name, "min": 55, "max": 90, "target": target, **fields}


def gateway(url, max_requests, substations):
    return {"url": url, "max_requests": max_requests, "substations": substations}


def write_plan(folder, minutes, gateways):
    """Returns the plan's path."""
    path = f"{folder}/plan.json"
    with open(path, "w") as file:
        json.dump({"schedule": {"duration_minutes": minutes}, "gateways": gateways}, file)
    return path


def launch(how, arguments, state, home=None, **options):
    """`how` is subprocess.run or Popen, and `state` is the run's XDG_STATE_HOME."""
    env = {**os.environ, "XDG_STATE_HOME": state}
    if home:
        env["HOME"] = home
    command = [os.path.abspath(os.environ["PROGRAM"]), *arguments]
    pipe = subprocess.PIPE
    return how(command, env=env, stdout=pipe, stderr=pipe, text=True, **options)


def run(arguments, state, **options):
    return launch(subprocess.run, arguments, state, **options)


def start(arguments, state, **options):
    return launch(subprocess.Popen, arguments, state, **options)
