"""A slow link to the server, which can be cut. Chromium's own lets a download finish."""
import contextlib
import socket
import threading
import time

from served import PORT


def in_background(work, *arguments):
    threading.Thread(target=work, args=arguments, daemon=True).start()


class SlowLink(contextlib.AbstractContextManager):
    def __init__(self, bits_a_second):
        self.bytes_a_second, self.turn, self.is_cut = bits_a_second / 8, threading.Lock(), False
        self.listener = socket.create_server(("127.0.0.1", 0))
        self.url = f"http://127.0.0.1:{self.listener.getsockname()[1]}"
        self.sockets = [self.listener]
        in_background(self.accept)

    def accept(self):
        with contextlib.suppress(OSError):
            while True:
                browser, _ = self.listener.accept()
                server = socket.create_connection(("127.0.0.1", PORT))
                self.sockets += [browser, server]
                in_background(self.carry, browser, server)
                in_background(self.carry, server, browser)

    def carry(self, sender, receiver):
        with contextlib.suppress(OSError):
            while (piece := sender.recv(1000)) and not self.is_cut:
                with self.turn:
                    time.sleep(len(piece) / self.bytes_a_second)
                receiver.sendall(piece)
            receiver.shutdown(socket.SHUT_RDWR)

    def cut(self):
        self.is_cut = True
        for it in self.sockets:
            with contextlib.suppress(OSError):
                it.shutdown(socket.SHUT_RDWR)

    def __exit__(self, *_):
        self.cut()
        for it in self.sockets:
            it.close()
