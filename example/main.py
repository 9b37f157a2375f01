import asyncio
from machine import ADC
from pump import Pump

soil = ADC(26)


async def log(message):
    print(message)


async def water_if_dry(pump):
    if soil.read_u16() > 40000:
        pump.pulse(5)
        await asyncio.sleep(600)


async def water(pump):
    while True:
        await log("checking the basil")
        await water_if_dry(pump)


async def display():
    while True:
        print(soil.read_u16())
        await asyncio.sleep(1)


async def main():
    display()
    await water(Pump(15))


asyncio.run(main())
