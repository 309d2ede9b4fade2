#!/usr/bin/env python3
"""Sends the largest finish request to the largest processes that it can finish."""
import os
import shutil
import time

from support.harness import connect, expect, running
from support.heaviest import FINISH_SHAPES, check_finished_once, fill_without_signals
from support.heaviest import request_finish


def check_finish_request(results, is_buffered):
    client = connect()
    fill_without_signals(client, results, is_buffered)
    began = time.monotonic()
    expect(request_finish(client), "ok")
    print(f"finished after {results} results in {time.monotonic() - began:.2f} s")
    check_finished_once(client, results)


os.environ["STET_MEMORY"] = str(128 << 20)
for results, is_buffered in FINISH_SHAPES:
    with running():
        check_finish_request(results, is_buffered)
    shutil.rmtree("data")
