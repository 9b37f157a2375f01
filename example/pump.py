import time
from machine import Pin


class Pump:
    def __init__(self, pin):
        self.relay = Pin(pin, Pin.OUT)

    def pulse(self, seconds):
        self.relay.on()
        time.sleep(seconds)
        self.relay.off()
