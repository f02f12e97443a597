#!/usr/bin/env python3
"""Limits how long an alarm waits when many go on duty at once, and others wait for breaks."""
from shift_changes import check_waits

check_waits()
