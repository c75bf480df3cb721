# files: legacy/old_scheduler.py
