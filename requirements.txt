# files: legacy/fulfillment.py
