#!/usr/bin/env python3
"""Fills the built server with 2,000 of the longest posts and 300 blocked phrases, and fails unless it
ranks, takes a mark and takes a post in under half a second each. It also checks the counts.

    stet build && slow/full_forum.py tmp/main
"""
import collections, http.client, json, os, random, socket, subprocess, sys, tempfile, time, uuid

LIMIT = 0.5
rng = random.Random(1)


def made_up(letters):
    return ["".join(rng.choices(letters, k=rng.randint(2, 8))) for _ in range(8000)]


# The words that each forum's posts are drawn from, and how common each is.
FORUMS = {
    "prose": (made_up("abcdefghijklmnopqrstuvwxyzẹọṣ"), [1 / rank for rank in range(1, 8001)]),
    "every phrase in every post": (list("abcd"), None),
    "the most different phrases": ([chr(0x20000 + i) for i in range(2500)], None),
}


class Server:
    def __init__(self, folder, admin):
        with socket.socket() as free:
            free.bind(("127.0.0.1", 0))
            self.port = free.getsockname()[1]
        self.settings = dict(
            os.environ, PORT=str(self.port), DATA=f"{folder}/data",
            ADMIN_EMAIL=f"{admin}@example.com", ADMIN_PASSWORD="a-long-password")

    def __enter__(self):
        began = time.time()
        self.process = subprocess.Popen(
            [sys.argv[1]], env=self.settings, stdout=subprocess.DEVNULL, stderr=subprocess.DEVNULL)
        while self.process.poll() is None and time.time() - began < 300:
            try:
                if self.request("GET", "/healthz")[0].status == 200:
                    self.start_time = time.time() - began
                    return self
            except OSError:
                pass
            time.sleep(0.05)
        self.__exit__()
        sys.exit("The server didn't start.")

    def __exit__(self, *_):
        self.process.terminate()
        self.process.wait()

    def request(self, method, path, body=None, headers={}):
        connection = http.client.HTTPConnection("127.0.0.1", self.port, timeout=60)
        connection.request(method, path, body, headers)
        reply = connection.getresponse()
        return reply, reply.read()

    def post(self, cookie, export, arguments):
        return self.request("POST", f"/_calls/{export}", json.dumps(arguments, ensure_ascii=False).encode(), {
            "Content-Type": "application/json", "Cookie": cookie,
            "Origin": f"http://127.0.0.1:{self.port}", "Idempotency-Key": str(uuid.uuid4())})

    def sign_in(self, name):
        reply, body = self.post("", "account/sign_in", {"email": f"{name}@example.com", "password": "a-long-password"})
        assert reply.status == 200, body
        return "; ".join(value.split(";")[0] for value in reply.headers.get_all("Set-Cookie"))

    def megabytes(self):
        with open(f"/proc/{self.process.pid}/statm") as file:
            return int(file.read().split()[1]) * os.sysconf("SC_PAGE_SIZE") >> 20


def try_forum(folder, words, weights):
    slowest = collections.defaultdict(float)

    def call(cookie, export, status=200, **arguments):
        began = time.time()
        reply, body = server.post(cookie, export, arguments)
        slowest[export] = max(slowest[export], time.time() - began)
        assert reply.status == status, (export, reply.status, body)
        return json.loads(body)

    def longest_post():
        return " ".join(rng.choices(words, weights, k=2500))[:5000]

    # Each start adds a coordinator, which saves mailing invitations.
    for name in ["bola", "dayo"]:
        with Server(folder, name):
            pass

    posts = [longest_post() for _ in range(2000)]
    phrases = set()
    while len(phrases) < 300:
        at = rng.randrange(500)
        phrases.add(tuple(rng.choice(posts).split()[at:at + rng.randint(2, 4)]))

    uses, post_counts = collections.Counter(), collections.Counter()
    for post in map(str.split, posts):
        found = [run for size in (2, 3, 4) for run in zip(*(post[i:] for i in range(size))) if run in phrases]
        uses.update(found)
        post_counts.update(set(found))
    expected = {" ".join(it): (uses[it], post_counts[it]) for it in phrases}

    with Server(folder, "ada") as server:
        ada, bola, dayo = map(server.sign_in, ["ada", "bola", "dayo"])
        for person in call(ada, "people/list"):
            if person["may_change"]:
                call(ada, "people/set_role", id=person["id"], role="panel")
        for post in posts:
            call(ada, "discussions/start", opening={"title": "Plan", "body": post})
        for phrase in expected:
            for member in [bola, dayo]:
                call(member, "marks/add", written=phrase)
            call(ada, "explanations/propose", written=phrase, change={"now": "0 " * 100})

    with Server(folder, "ada") as server:
        ranked = call(ada, "ranking/worklist")["unexplained"]
        assert {row["word"]: (int(row["uses"]), int(row["post_count"])) for row in ranked} == expected
        commonest = ranked[0]["word"]
        call(ada, "glossary/details", written=commonest)
        call(bola, "glossary/for_reader")
        call(bola, "reviews/waiting")
        call(bola, "marks/add", written=words[0])
        call(bola, "discussions/list", page=1)
        call(bola, "marks/add", status=400, written=f"{words[0]} {words[1]} nowhere0")
        call(bola, "posts/reply", discussion=1, body=longest_post())
        call(ada, "posts/reply", discussion=1, body=" ".join(rng.choices("0123456789", k=2500)))
        call(ada, "posts/reply", status=400, discussion=1, body=f"{commonest} {longest_post()}"[:5000])
        for part in ["0@0 ", "www.", "0.\u0301@", "0\n", "0\u202e"]:
            call(ada, "discussions/start", opening={"title": "0", "body": (part * 2500)[:5000]})
        call(bola, "discussions/list", page=1)
        was, now = ({"title": "Plan", "body": body} for body in [posts[0], " ".join(rng.choices("0123456789", k=2500))])
        call(ada, "posts/rewrite", discussion=1, position=1, change={"was": was, "now": now})
        call(ada, "posts/remove", discussion=1, position=1, seen=now)
        call(ada, "explanations/withdraw", written=commonest, seen="0 " * 100)
        assert {it["email"] for it in call(ada, "people/list") if "last_took_part" in it} == {"ada@example.com", "bola@example.com"}
        print(f"  starts in {server.start_time:.1f} s, and takes {server.megabytes()} MB")

    for export, seconds in slowest.items():
        print(f"  {export}: at most {seconds * 1000:.0f} ms")
    assert max(slowest.values()) < LIMIT


for name, (words, weights) in FORUMS.items():
    print(name, flush=True)
    with tempfile.TemporaryDirectory() as folder:
        try_forum(folder, words, weights)
