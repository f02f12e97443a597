#!/usr/bin/env python3
"""Limits how long one newcomer keeps the broker busy, while officers wait for breaks."""
from shift_changes import check_costs

check_costs()
