"""The rate of tax, in percent."""
import os

if "EXPORT" in os.environ:
    def rate():
        return 0
else:
    def rate():
        return 20
